{
  "drives": 2,
  "arm": { "fetch_seconds": 12, "return_seconds": 12 },
  "drive": {
    "load_seconds": 15,
    "unload_seconds": 22,
    "read_mb_per_second": 300,
    "full_wind_seconds": 100,
    "locate_seconds": 2,
    "turn_seconds": 2.5,
    "wrap_change_seconds": 1
  },
  "tape": { "wraps": 112, "wrap_bytes": 50000000000 }
}
