{
  "min_samples": 3,
  "markets": {"DE": "Europe", "FR": "Europe", "US": "America"},
  "pooling": [
    {"area": "market", "period": "quarter"},
    {"area": "region", "period": "year"}
  ],
  "fallback_percent": 40
}
