{
  "request_limit": 3,
  "modules": [
    {"name": "framework", "bytes": 90000},
    {"name": "carousel", "bytes": 12000},
    {"name": "reviews", "bytes": 30000},
    {"name": "prices", "bytes": 45000},
    {"name": "payment", "bytes": 60000},
    {"name": "address-form", "bytes": 8000},
    {"name": "refunds", "bytes": 25000, "admin_only": true}
  ],
  "screens": [
    {"name": "home", "admin": false, "modules": ["framework", "carousel"]},
    {"name": "product", "admin": false, "modules": ["framework", "carousel", "reviews", "prices"]},
    {"name": "checkout", "admin": false, "modules": ["framework", "prices", "payment", "address-form"]},
    {"name": "account", "admin": false, "modules": ["framework", "address-form"]},
    {"name": "orders", "admin": true, "modules": ["framework", "prices", "refunds"]}
  ],
  "visits": [
    {"screens": ["home"], "count": 600},
    {"screens": ["home", "product"], "count": 250},
    {"screens": ["home", "product", "checkout"], "count": 100},
    {"screens": ["home", "account"], "count": 45},
    {"screens": ["orders"], "count": 5}
  ]
}
