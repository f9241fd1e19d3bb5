{
  "short_pay": true,
  "orders": [
    {"id": "PO1", "supplier": "Acme", "lines": [
      {"item": "bolt", "quantity": 20, "unit": "box", "price": 6}
    ]}
  ],
  "receipts": [
    {"id": "R1", "order": "PO1", "lines": [{"item": "bolt", "quantity": 15, "unit": "box"}]}
  ],
  "earlier_invoices": [],
  "invoices": [
    {"id": "I1", "supplier": "Acme", "order": "PO1", "lines": [
      {"item": "bolt", "quantity": 10, "unit": "box", "amount": 65}
    ]},
    {"id": "I2", "supplier": "Acme", "order": "PO1", "lines": [
      {"item": "bolt", "quantity": 10, "unit": "box", "amount": 66}
    ]}
  ]
}
