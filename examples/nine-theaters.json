{
  "places": {
    "US": {
      "Midwest": ["Chicago", "Evanston", "Milwaukee", "Minneapolis"],
      "Northeast": ["New York", "New Haven"],
      "West": ["Seattle", "Portland", "Boise"]
    },
    "UK": {"England": ["London"]}
  },
  "distances": [
    ["Chicago", "Evanston", 14],
    ["Chicago", "Milwaukee", 92],
    ["Evanston", "Milwaukee", 80],
    ["New York", "New Haven", 80],
    ["Seattle", "Portland", 174]
  ],
  "unlisted_farther_than": 250,
  "rights": [
    {"holder": "Hudson Workshop", "territory": {"around": ["New York", 50]}, "expires": "2027-03-01"}
  ],
  "requests": [
    {"theater": "Lakefront Rep", "guarantee": 18000, "runs": [
      {"place": "Chicago", "opens": "2027-09-10", "closes": "2027-10-17", "premiere": "world",
       "exclusive": {"radius": 100, "days_before": 60, "days_after": 90}}
    ]},
    {"theater": "Elm City Stage", "guarantee": 15000, "runs": [
      {"place": "New Haven", "opens": "2027-10-01", "closes": "2027-10-31", "premiere": "world",
       "exclusive": {"radius": 50, "days_after": 30}}
    ]},
    {"theater": "Bowery Playhouse", "guarantee": 25000, "runs": [
      {"place": "New York", "opens": "2028-03-03", "closes": "2028-04-16",
       "exclusive": {"radius": 50, "days_before": 90, "days_after": 90}}
    ]},
    {"theater": "Cream City Players", "guarantee": 4000, "runs": [
      {"place": "Milwaukee", "opens": "2027-12-03", "closes": "2027-12-19"}
    ]},
    {"theater": "Puget Theater", "guarantee": 12000, "runs": [
      {"place": "Seattle", "opens": "2028-02-04", "closes": "2028-03-05", "premiere": "regional",
       "exclusive": {"radius": 100, "days_before": 30, "days_after": 30}}
    ]},
    {"theater": "Open Road Company", "guarantee": 7500, "runs": [
      {"place": "Boise", "opens": "2028-01-21", "closes": "2028-01-23"},
      {"place": "Portland", "opens": "2028-01-28", "closes": "2028-02-06"}
    ]},
    {"theater": "Tanner Street Theatre", "guarantee": 14000, "runs": [
      {"place": "London", "opens": "2028-01-14", "closes": "2028-02-19", "premiere": "national"}
    ]},
    {"theater": "North Star Ensemble", "guarantee": 6000, "runs": [
      {"place": "Minneapolis", "opens": "2027-11-05", "closes": "2027-11-28"}
    ]},
    {"theater": "Sheridan Road Studio", "guarantee": 1500, "runs": [
      {"place": "Evanston", "opens": "2028-04-07", "closes": "2028-04-16"}
    ]}
  ]
}
