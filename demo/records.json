{
  "barristers": [
    {"name": "Asha Rao KC"},
    {"name": "Ben Cole"},
    {"name": "Clara Okafor", "connections": [{"name": "Orbit Group plc", "tie": "financial"}]},
    {"name": "Dafydd Pryce"}
  ],
  "matters": [
    {
      "reference": "2026/114",
      "name": "The Northern Star",
      "barristers": ["Asha Rao KC"],
      "parties": [
        {"name": "Harcourt Marine Limited", "role": "client"},
        {"name": "Baltic Grain GmbH", "role": "opponent"}
      ]
    },
    {
      "reference": "2023/052",
      "name": "Re Whitlock Dredging",
      "closed": "2024-03-28",
      "barristers": ["Ben Cole"],
      "parties": [
        {"name": "Whitlock Dredging Ltd", "role": "client"},
        {"name": "Kathryn MacDonald", "role": "opponent"}
      ]
    }
  ],
  "former_names": [{"name": "Zenith Shipping Ltd", "formerly": ["Harcourt Marine Ltd"]}],
  "families": [{"parent": "Orbit Group plc", "subsidiaries": ["Zenith Shipping Ltd"]}],
  "policy": {"lookback_years": 6}
}
