{
  "number": 1,
  "notes": [
    {
      "group": {
        "market": "US",
        "month": "2026-03"
      },
      "kind": "debit",
      "amount": 400.00
    }
  ],
  "lines": [
    {
      "group": {
        "market": "US",
        "month": "2026-03"
      },
      "cost": 1000.00,
      "basis": {
        "fallback": 40.00
      },
      "portions": {
        "supplier": 400.00,
        "carmaker": 600.00
      },
      "claims": [
        "C5"
      ]
    }
  ],
  "parts": []
}
