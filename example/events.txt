# The belt runs at 1 m/s, and the encoder is read every 10 ms.
#
# tick TIME COUNT
# eject|protect ID FRONT SIDE LENGTH WIDTH
tick 0 0
tick 10000 100
tick 20000 200

# Two stones, close enough to share a pulse.
eject 1 0 2000 8000 6000
eject 2 12000 2000 12000 6000

# A stone that's touching a good nut.
protect 3 0 32000 20000 8000
eject 4 5000 33000 10000 6000

tick 30000 300
tick 40000 400

# A stone that would make the first pulse too long, and is gone before the valve recovers.
eject 5 25000 2000 5500 6000

tick 50000 500
tick 60000 600
tick 70000 700
tick 80000 800
tick 90000 900
tick 100000 1000
tick 110000 1100
tick 120000 1200
tick 130000 1300
tick 140000 1400
tick 150000 1500
tick 160000 1600
tick 170000 1700
tick 180000 1800
tick 190000 1900
tick 200000 2000
tick 210000 2100
tick 220000 2200
tick 230000 2300
tick 240000 2400
tick 250000 2500
tick 260000 2600
