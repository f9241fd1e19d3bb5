{
  "conversions": [{"item": "bolt", "unit": "box", "equals": 12, "of": "piece"}],
  "orders": [
    {"id": "PO1", "supplier": "Acme", "lines": [
      {"item": "bolt", "quantity": 20, "unit": "box", "price": 6}
    ]}
  ],
  "receipts": [
    {"id": "R1", "order": "PO1", "lines": [{"item": "bolt", "quantity": 8, "unit": "box"}]}
  ],
  "earlier_invoices": [],
  "invoices": [
    {"id": "I1", "supplier": "Acme", "order": "PO1", "lines": [
      {"item": "bolt", "quantity": 60, "unit": "piece", "amount": 30}
    ]},
    {"id": "I2", "supplier": "Acme", "order": "PO1", "lines": [
      {"item": "bolt", "quantity": 5, "unit": "box", "amount": 30}
    ]}
  ]
}
