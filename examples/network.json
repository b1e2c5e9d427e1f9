{
  "gateway": "10.0.0.1",
  "seed": 1,
  "nodes": [
    {"address": "10.0.0.1", "next": ["10.0.1.1", "10.0.1.2"]},
    {"address": "10.0.1.1", "next": ["10.0.2.1"]},
    {"address": "10.0.1.2", "next": ["10.0.2.1"]},
    {"address": "10.0.2.1", "routes": [
      {"to": "203.0.113.0/24", "next": ["10.0.3.1"]},
      {"to": "198.51.100.0/24", "next": ["10.0.6.1", "10.0.6.2", "10.0.6.3"]}
    ]},

    {"address": "10.0.3.1", "ration": {"burst": 2, "every_ms": 200}, "routes": [
      {"to": "203.0.113.10/32", "next": ["203.0.113.10"]},
      {"to": "203.0.113.20/32", "next": ["10.0.4.1"]}
    ]},
    {"address": "10.0.4.1", "silent": true, "next": ["10.0.5.1"]},
    {"address": "10.0.5.1", "silent": true, "next": ["203.0.113.20"]},

    {"address": "10.0.6.1", "next": ["198.51.100.7"]},
    {"address": "10.0.6.2", "next": ["10.0.7.1"]},
    {"address": "10.0.7.1", "next": ["10.0.6.2"]},
    {"address": "10.0.6.3"},

    {"address": "203.0.113.10"},
    {"address": "203.0.113.20"},
    {"address": "198.51.100.7"}
  ]
}
