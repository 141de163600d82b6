{
  "ceiling": 100000000,
  "exhibitions": [
    {"id": "Delft", "opens": "2027-03-01", "closes": "2027-06-13"},
    {"id": "Edo", "opens": "2027-06-20", "closes": "2027-09-26"}
  ],
  "shipments": [
    {"id": "from-hague", "departs": "2027-02-20", "arrives": "2027-02-22", "limit": 80000000},
    {"id": "to-hague", "departs": "2027-06-16", "arrives": "2027-06-18", "limit": 80000000},
    {"id": "from-tokyo", "departs": "2027-06-10", "arrives": "2027-06-14"},
    {"id": "early-to-tokyo", "departs": "2027-08-03", "arrives": "2027-08-07"},
    {"id": "to-tokyo", "departs": "2027-10-01", "arrives": "2027-10-05"}
  ],
  "objects": [
    {"id": "letter", "exhibition": "Delft", "value": 60000000, "terms": "guarantee_only",
     "inbound": "from-hague", "outbound": "to-hague"},
    {"id": "courtyard", "exhibition": "Delft", "value": 25000000, "terms": "either",
     "premium": 50000, "inbound": "from-hague", "outbound": "to-hague"},
    {"id": "tulip-vase", "exhibition": "Delft", "value": 2000000, "terms": "commercial_only",
     "premium": 4250.50, "inbound": "from-hague", "outbound": "to-hague"},
    {"id": "screen", "exhibition": "Edo", "value": 30000000, "terms": "either",
     "premium": 75000, "inbound": "from-tokyo", "outbound": "to-tokyo"},
    {"id": "armour", "exhibition": "Edo", "value": 45000000, "terms": "guarantee_only",
     "inbound": "from-tokyo", "outbound": "to-tokyo"},
    {"id": "wave", "exhibition": "Edo", "value": 12000000, "terms": "either",
     "premium": 18000, "inbound": "from-tokyo", "outbound": "early-to-tokyo",
     "display": {"from": "2027-06-20", "to": "2027-08-01"}}
  ]
}
