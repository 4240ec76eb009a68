{
  "kennels": [
    { "name": "k1", "capacity": 1 },
    { "name": "k2", "capacity": 1 },
    { "name": "k3", "capacity": 1 },
    { "name": "suite", "capacity": 2 }
  ],
  "passages": [
    { "name": "hall", "capacity": 2 },
    { "name": "lobby", "capacity": 2 },
    { "name": "alley", "capacity": 1 },
    { "name": "porch", "capacity": 1 }
  ],
  "yards": [
    { "name": "meadow", "capacity": 6, "dogs_per_handler": 2 },
    { "name": "paddock", "capacity": 2, "dogs_per_handler": 2 }
  ],
  "gates": [
    { "name": "k1-door", "between": ["k1", "hall"] },
    { "name": "k2-door", "between": ["k2", "hall"] },
    { "name": "k3-door", "between": ["k3", "hall"] },
    { "name": "suite-door", "between": ["suite", "hall"] },
    { "name": "suite-hatch", "between": ["suite", "paddock"] },
    { "name": "fire-door", "between": ["hall", "lobby"] },
    { "name": "back-door", "between": ["hall", "alley"] },
    { "name": "screen-door", "between": ["alley", "porch"] },
    { "name": "green-gate", "between": ["lobby", "meadow"] },
    { "name": "red-gate", "between": ["lobby", "paddock"] },
    { "name": "side-gate", "between": ["porch", "meadow"] }
  ]
}
