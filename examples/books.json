{
  "conversions": [{"item": "bolt", "unit": "box", "equals": 12, "of": "piece"}],
  "tolerances": {
    "price": {"percent": 2, "amount": 10},
    "quantity_percent": 1,
    "invoice": {"amount": 5}
  },
  "orders": [
    {"id": "PO1", "supplier": "Acme", "lines": [
      {"item": "bolt", "quantity": 20, "unit": "box", "price": 6},
      {"item": "resin", "quantity": 500, "unit": "kg", "price": 2.5},
      {"item": "paint", "quantity": 40, "unit": "l", "price": 8}
    ]}
  ],
  "receipts": [
    {"id": "R1", "order": "PO1", "lines": [{"item": "bolt", "quantity": 4, "unit": "box"}]},
    {"id": "R2", "order": "PO1", "lines": [
      {"item": "bolt", "quantity": 79, "unit": "piece"},
      {"item": "resin", "quantity": 100, "unit": "kg"},
      {"item": "paint", "quantity": 40, "unit": "l"}
    ]}
  ],
  "earlier_invoices": [
    {"id": "I1", "supplier": "Acme", "order": "PO1", "lines": [
      {"item": "bolt", "quantity": 1, "unit": "box", "amount": 6}
    ]}
  ],
  "invoices": [
    {"id": "I2", "supplier": "Acme", "order": "PO1", "lines": [
      {"item": "bolt", "quantity": 60, "unit": "piece", "amount": 30}
    ]},
    {"id": "I3", "supplier": "Acme", "order": "PO1", "lines": [
      {"item": "bolt", "quantity": 5, "unit": "box", "amount": 30}
    ]},
    {"id": "I4", "supplier": "Acme", "order": "PO1", "lines": [
      {"item": "resin", "quantity": 100, "unit": "kg", "amount": 253},
      {"item": "paint", "quantity": 40, "unit": "l", "amount": 324.10}
    ]}
  ]
}
