{
  "orders": [
    {"id": "PO1", "supplier": "Acme", "freight": 40, "tax_percent": 20, "lines": [
      {"item": "bolt", "quantity": 20, "unit": "box", "price": 6},
      {"item": "manual", "quantity": 2, "unit": "each", "price": 10, "tax_percent": 5}
    ]}
  ],
  "receipts": [
    {"id": "R1", "order": "PO1", "lines": [
      {"item": "bolt", "quantity": 20, "unit": "box"},
      {"item": "manual", "quantity": 2, "unit": "each"}
    ]}
  ],
  "earlier_invoices": [],
  "invoices": [
    {"id": "I1", "supplier": "Acme", "order": "PO1", "freight": 30, "tax": 19, "lines": [
      {"item": "bolt", "quantity": 10, "unit": "box", "amount": 60},
      {"item": "manual", "quantity": 2, "unit": "each", "amount": 20}
    ], "credit_notes": [{"id": "C1", "lines": [], "freight": 5, "tax": 1}]},
    {"id": "I2", "supplier": "Acme", "order": "PO1", "freight": 25, "tax": 19, "lines": [
      {"item": "bolt", "quantity": 10, "unit": "box", "amount": 60}
    ]}
  ]
}
