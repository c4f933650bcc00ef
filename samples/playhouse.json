{
  "title": "Dress Rehearsal at the Playhouse",
  "setting": {
    "characters": ["Dame Olga", "Barnaby", "Cressida", "Fitz", "Mrs. Quill", "Tybalt"],
    "rooms": ["the stage", "the wings", "the green room", "the wardrobe", "the prop store", "the fly gallery", "the foyer"],
    "props": ["the lantern", "the skull", "the rapier", "the prompt book"],
    "crown_room": "the prop store",
    "walks": [
      {"from": "the stage", "to": "the wings", "minutes": 1},
      {"from": "the stage", "to": "the foyer", "minutes": 3},
      {"from": "the wings", "to": "the green room", "minutes": 2},
      {"from": "the wings", "to": "the prop store", "minutes": 2},
      {"from": "the wings", "to": "the fly gallery", "minutes": 3},
      {"from": "the green room", "to": "the wardrobe", "minutes": 2},
      {"from": "the wardrobe", "to": "the prop store", "minutes": 3}
    ],
    "sight_lines": [
      {"from": "the wings", "to": "the stage"},
      {"from": "the fly gallery", "to": "the stage", "one_way": true},
      {"from": "the green room", "to": "the wardrobe", "one_way": true}
    ]
  }
}
