{"items": [
  {
    "id": "harbor-sofa",
    "revision": "B",
    "options": [
      {"name": "fabric", "values": ["linen", "velvet", "leather"]},
      {"name": "legs", "values": ["oak", "steel"]},
      {"name": "layout", "values": ["straight", "corner"]}
    ],
    "rules": [
      {"never": {"fabric": ["velvet"], "legs": ["steel"]}},
      {"if": {"layout": ["corner"]}, "then": {"fabric": ["linen", "velvet"]}}
    ],
    "views": [
      {"name": "front", "shows": ["fabric", "legs", "layout"]},
      {"name": "close-up", "shows": ["fabric"]},
      {"name": "leg-detail", "shows": ["legs"]},
      {"name": "room", "shows": ["fabric", "legs", "layout"], "required": false}
    ]
  }
], "next": null}
