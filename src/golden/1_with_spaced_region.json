{
  "number": 1,
  "notes": [
    {
      "group": {
        "market": "DE",
        "month": "2026-01"
      },
      "kind": "debit",
      "amount": 600.00
    },
    {
      "group": {
        "market": "DE",
        "month": "2026-02"
      },
      "kind": "debit",
      "amount": 100.00
    },
    {
      "group": {
        "market": "FR",
        "month": "2026-01"
      },
      "kind": "debit",
      "amount": 100.20
    },
    {
      "group": {
        "market": "US",
        "month": "2026-03"
      },
      "kind": "debit",
      "amount": 400.00
    }
  ],
  "lines": [
    {
      "group": {
        "market": "DE",
        "month": "2026-01"
      },
      "cost": 900.00,
      "basis": {
        "own": {
          "valid": 3,
          "supplier_faults": 2
        }
      },
      "portions": {
        "supplier": 600.00,
        "carmaker": 300.00
      },
      "claims": [
        "C1",
        "C2"
      ]
    },
    {
      "group": {
        "market": "DE",
        "month": "2026-02"
      },
      "cost": 400.00,
      "basis": {
        "own": {
          "valid": 4,
          "supplier_faults": 1
        }
      },
      "portions": {
        "supplier": 100.00,
        "carmaker": 300.00
      },
      "claims": [
        "C3"
      ]
    },
    {
      "group": {
        "market": "FR",
        "month": "2026-01"
      },
      "cost": 250.50,
      "basis": {
        "fallback": 40.00
      },
      "portions": {
        "supplier": 100.20,
        "carmaker": 150.30
      },
      "claims": [
        "C4"
      ]
    },
    {
      "group": {
        "market": "US",
        "month": "2026-03"
      },
      "cost": 1000.00,
      "basis": {
        "fallback": 40.00
      },
      "portions": {
        "supplier": 400.00,
        "carmaker": 600.00
      },
      "claims": [
        "C5"
      ]
    }
  ],
  "parts": [
    {
      "id": "P1",
      "revision": 1,
      "state": {
        "group": {
          "market": "DE",
          "month": "2026-01"
        },
        "outcome": {
          "found": "supplier"
        }
      }
    },
    {
      "id": "P2",
      "revision": 1,
      "state": {
        "group": {
          "market": "DE",
          "month": "2026-01"
        },
        "outcome": {
          "found": "supplier"
        }
      }
    },
    {
      "id": "P3",
      "revision": 1,
      "state": {
        "group": {
          "market": "DE",
          "month": "2026-01"
        },
        "outcome": {
          "found": "carmaker"
        }
      }
    },
    {
      "id": "P4",
      "revision": 1,
      "state": {
        "group": {
          "market": "DE",
          "month": "2026-02"
        },
        "outcome": {
          "found": "supplier"
        }
      }
    },
    {
      "id": "P5",
      "revision": 1,
      "state": {
        "group": {
          "market": "DE",
          "month": "2026-02"
        },
        "outcome": {
          "found": "carmaker"
        }
      }
    },
    {
      "id": "P6",
      "revision": 1,
      "state": {
        "group": {
          "market": "DE",
          "month": "2026-02"
        },
        "outcome": {
          "found": "no_fault_found"
        }
      }
    },
    {
      "id": "P7",
      "revision": 1,
      "state": {
        "group": {
          "market": "DE",
          "month": "2026-02"
        },
        "outcome": {
          "found": "carmaker"
        }
      }
    },
    {
      "id": "P8",
      "revision": 1,
      "state": {
        "group": {
          "market": "FR",
          "month": "2026-01"
        },
        "outcome": {
          "found": "supplier"
        }
      }
    }
  ],
  "contract": {
    "min_samples": 3,
    "markets": {
      "DE": "Europe",
      "FR": "Europe ",
      "US": "America"
    },
    "pooling": [
      {
        "area": "market",
        "period": "quarter"
      },
      {
        "area": "region",
        "period": "year"
      }
    ],
    "fallback_percent": 40.00
  }
}
