{
  "valves": 4,
  "valve_pitch": 10000,
  "camera_to_jets": 200000,
  "detection_lag": 50000,
  "clearance": 1000,
  "nanometers_per_count": 100000,
  "max_speed": 1250,
  "valve_delay": 2000,
  "min_pulse": 2000,
  "max_pulse": 30000,
  "recovery": 8000,
  "lookahead": 10000
}
