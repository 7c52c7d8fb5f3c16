{
  "taxpayer": "Mere Tūhoro (made up)",
  "interest_rates": [
    { "from": "2020-05-08", "underpaid_percent": 7, "overpaid_percent": 0 },
    { "from": "2023-08-29", "underpaid_percent": 10.91, "overpaid_percent": 4.67 },
    { "from": "2025-05-08", "underpaid_percent": 9.89, "overpaid_percent": 3.27 }
  ],
  "years": [
    {
      "year": 2021,
      "rules": {
        "due": "2022-02-07",
        "penalty_percent": 20,
        "bands": [
          { "above": 0, "percent": 10.5 },
          { "above": 14000, "percent": 17.5 },
          { "above": 48000, "percent": 30 },
          { "above": 70000, "percent": 33 }
        ],
        "income_rounding": "dollars_down",
        "tax_rounding": "nearest_cent",
        "credit_rounding": "dollars_down",
        "interest_allowed_percent": 100,
        "ring_fences_rental_losses": false,
        "donation_percent": 33.33,
        "family_credit": { "first_child": 5900, "each_other_child": 4750, "abatement": { "above": 42700, "percent": 25 } },
        "earner_credit": { "amount": 520, "min_income": 24000, "abatement": { "above": 44000, "percent": 13 } }
      },
      "filed": {
        "salary": 9200.00,
        "sales": 21400.00,
        "purchases": 31850.40,
        "business_expenses": 26300.00,
        "tax_withheld": 966.00,
        "loss_carried": 27550.40,
        "taxable_income": 0.00,
        "income_tax": 0.00,
        "balance": -966.00
      }
    },
    {
      "year": 2022,
      "rules": {
        "due": "2023-02-07",
        "penalty_percent": 20,
        "bands": [
          { "above": 0, "percent": 10.5 },
          { "above": 14000, "percent": 17.5 },
          { "above": 48000, "percent": 30 },
          { "above": 70000, "percent": 33 },
          { "above": 180000, "percent": 39 }
        ],
        "income_rounding": "dollars_down",
        "tax_rounding": "nearest_cent",
        "credit_rounding": "dollars_down",
        "interest_allowed_percent": 75,
        "ring_fences_rental_losses": true,
        "donation_percent": 33.33,
        "family_credit": { "first_child": 5900, "each_other_child": 4750, "abatement": { "above": 42700, "percent": 25 } },
        "earner_credit": { "amount": 520, "min_income": 24000, "abatement": { "above": 44000, "percent": 13 } }
      },
      "filed": {
        "sales": 58900.00,
        "purchases": 27410.75,
        "business_expenses": 13200.00,
        "interest": 84.20,
        "tax_withheld": 14.74,
        "loss_carried": 9176.95,
        "taxable_income": 0.00,
        "income_tax": 0.00,
        "balance": -14.74
      }
    },
    {
      "year": 2023,
      "rules": {
        "due": "2024-02-07",
        "penalty_percent": 20,
        "bands": [
          { "above": 0, "percent": 10.5 },
          { "above": 14000, "percent": 17.5 },
          { "above": 48000, "percent": 30 },
          { "above": 70000, "percent": 33 },
          { "above": 180000, "percent": 39 }
        ],
        "income_rounding": "dollars_down",
        "tax_rounding": "cents_down",
        "credit_rounding": "nearest_dollar",
        "interest_allowed_percent": 75,
        "ring_fences_rental_losses": true,
        "donation_percent": 33.33,
        "family_credit": { "first_child": 6640, "each_other_child": 5410, "abatement": { "above": 42700, "percent": 27 } },
        "earner_credit": { "amount": 520, "min_income": 24000, "abatement": { "above": 44000, "percent": 13 } }
      },
      "filed": {
        "sales": 91250.00,
        "purchases": 30120.10,
        "business_expenses": 15480.00,
        "donations": 260.00,
        "provisional_tax": 4000.00,
        "taxable_income": 36472.00,
        "income_tax": 5402.60,
        "balance": 1009.60
      }
    },
    {
      "year": 2024,
      "rules": {
        "due": "2025-02-07",
        "penalty_percent": 15,
        "bands": [
          { "above": 0, "percent": 10.5 },
          { "above": 14000, "percent": 17.5 },
          { "above": 48000, "percent": 30 },
          { "above": 70000, "percent": 33 },
          { "above": 180000, "percent": 39 }
        ],
        "income_rounding": "nearest_dollar",
        "tax_rounding": "cents_down",
        "credit_rounding": "nearest_cent",
        "interest_allowed_percent": 50,
        "ring_fences_rental_losses": true,
        "donation_percent": 33.33,
        "family_credit": { "first_child": 7120, "each_other_child": 5800, "abatement": { "above": 42700, "percent": 27 } },
        "earner_credit": { "amount": 520, "min_income": 24000, "abatement": { "above": 44000, "percent": 13 } }
      },
      "filed": {
        "salary": 12400.00,
        "sales": 88700.00,
        "purchases": 29800.00,
        "business_expenses": 16925.55,
        "children": 1,
        "donations": 260.00,
        "tax_withheld": 2170.00,
        "provisional_tax": 7000.00,
        "family_received": 3600.00,
        "taxable_income": 54374.00,
        "income_tax": 9332.20,
        "balance": -292.36
      }
    },
    {
      "year": 2025,
      "rules": {
        "due": "2026-02-07",
        "penalty_percent": 15,
        "bands": [
          { "above": 0, "percent": 10.5 },
          { "above": 15600, "percent": 17.5 },
          { "above": 53500, "percent": 30 },
          { "above": 78100, "percent": 33 },
          { "above": 180000, "percent": 39 }
        ],
        "income_rounding": "nearest_cent",
        "tax_rounding": "nearest_cent",
        "credit_rounding": "nearest_cent",
        "interest_allowed_percent": 80,
        "ring_fences_rental_losses": true,
        "donation_percent": 33.33,
        "family_credit": { "first_child": 7520, "each_other_child": 6130, "abatement": { "above": 44900, "percent": 27 } },
        "earner_credit": { "amount": 520, "min_income": 24000, "abatement": { "above": 66000, "percent": 13 } }
      },
      "filed": {
        "salary": 31000.00,
        "sales": 64300.00,
        "purchases": 20150.00,
        "business_expenses": 12040.30,
        "children": 2,
        "donations": 390.00,
        "tax_withheld": 5425.00,
        "provisional_tax": 6500.00,
        "family_received": 8200.00,
        "taxable_income": 63109.70,
        "income_tax": 11153.41,
        "balance": -1434.96
      }
    }
  ]
}
