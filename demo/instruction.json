{
  "name": "Quill Foods v Zenith Shipping",
  "date": "2027-01-07",
  "parties": [
    {"name": "Quill Foods Ltd", "role": "client"},
    {"name": "Zenith Shipping Ltd", "role": "opponent"},
    {"name": "Catherine McDonald", "role": "witness"}
  ]
}
