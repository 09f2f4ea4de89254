{
  "number": 1,
  "notes": [
    {
      "group": {
        "market": "DE",
        "month": "2026-01"
      },
      "kind": "debit",
      "amount": 600.00
    },
    {
      "group": {
        "market": "DE",
        "month": "2026-02"
      },
      "kind": "debit",
      "amount": 100.00
    },
    {
      "group": {
        "market": "FR",
        "month": "2026-01"
      },
      "kind": "debit",
      "amount": 125.25
    },
    {
      "group": {
        "market": "US",
        "month": "2026-03"
      },
      "kind": "debit",
      "amount": 400.00
    }
  ],
  "lines": [
    {
      "group": {
        "market": "DE",
        "month": "2026-01"
      },
      "cost": 900.00,
      "basis": {
        "own": {
          "valid": 3,
          "supplier_faults": 2
        }
      },
      "portions": {
        "supplier": 600.00,
        "carmaker": 300.00
      },
      "claims": [
        "C1",
        "C2"
      ]
    },
    {
      "group": {
        "market": "DE",
        "month": "2026-02"
      },
      "cost": 400.00,
      "basis": {
        "own": {
          "valid": 4,
          "supplier_faults": 1
        }
      },
      "portions": {
        "supplier": 100.00,
        "carmaker": 300.00
      },
      "claims": [
        "C3"
      ]
    },
    {
      "group": {
        "market": "FR",
        "month": "2026-01"
      },
      "cost": 250.50,
      "basis": {
        "pooled": [
          {
            "area": "region",
            "period": "year"
          },
          {
            "valid": 8,
            "supplier_faults": 4
          }
        ]
      },
      "portions": {
        "supplier": 125.25,
        "carmaker": 125.25
      },
      "claims": [
        "C4"
      ]
    },
    {
      "group": {
        "market": "US",
        "month": "2026-03"
      },
      "cost": 1000.00,
      "basis": {
        "fallback": 40.00
      },
      "portions": {
        "supplier": 400.00,
        "carmaker": 600.00
      },
      "claims": [
        "C5"
      ]
    }
  ],
  "parts": [
    {
      "id": "P1",
      "revision": 1
    },
    {
      "id": "P2",
      "revision": 1
    },
    {
      "id": "P3",
      "revision": 1
    },
    {
      "id": "P4",
      "revision": 1
    },
    {
      "id": "P5",
      "revision": 1
    },
    {
      "id": "P6",
      "revision": 1
    },
    {
      "id": "P7",
      "revision": 1
    },
    {
      "id": "P8",
      "revision": 1
    }
  ]
}
