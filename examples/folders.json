{
  "pieces": [
    {
      "key": "folder", "name": "Pocket folder",
      "choices": [
        {"key": "folder-run", "kind": "quantity", "alternatives": [
          {"key": "folder-500", "name": "500 folders", "quantity": 500},
          {"key": "folder-1000", "name": "1,000 folders", "quantity": 1000}]},
        {"key": "folder-paper", "kind": "paper", "alternatives": [
          {"key": "matte", "name": "Matte cover", "price": {"cents_per_thousand": 18000}},
          {"key": "gloss", "name": "Gloss cover", "price": {"cents_per_thousand": 21000}}]},
        {"key": "folder-finish", "kind": "finish", "is_optional": true, "alternatives": [
          {"key": "foil", "name": "Gold foil", "price": {"cents": 4000}, "requires": ["gloss"]},
          {"key": "emboss", "name": "Blind emboss", "price": {"cents": 2500}}]}
      ],
      "operations": [
        {"key": "print", "name": "Print 4/0", "price": {"cents": 9000, "cents_per_thousand": 6000},
         "needed_by": ["folder"]},
        {"key": "cut", "name": "Die cut", "price": {"cents_per_thousand": 5000}, "needed_by": ["folder"]},
        {"key": "stamp", "name": "Stamp", "price": {"cents": 3000}, "needed_by": ["foil", "emboss"]}
      ]
    },
    {
      "key": "insert", "name": "Insert",
      "choices": [
        {"key": "insert-run", "kind": "quantity", "alternatives": [
          {"key": "insert-1000", "name": "1,000 inserts", "quantity": 1000, "price": {"cents": 12000}},
          {"key": "insert-2000", "name": "2,000 inserts", "quantity": 2000, "price": {"cents": 19000}}]},
        {"key": "insert-corners", "kind": "finish", "alternatives": [
          {"key": "square", "name": "Square corners"},
          {"key": "round", "name": "Round corners", "price": {"cents_per_thousand": 1500}}]}
      ]
    },
    {
      "key": "tag", "name": "Hang tag", "is_optional": true,
      "choices": [
        {"key": "tag-run", "kind": "quantity", "alternatives": [
          {"key": "tag-250", "name": "250 tags", "quantity": 250, "price": {"cents": 6000}}]},
        {"key": "tag-paper", "kind": "paper", "alternatives": [
          {"key": "kraft", "name": "Kraft"},
          {"key": "tag-gloss", "name": "gloss cover", "requires": ["gloss"]}]}
      ]
    }
  ],
  "setups": [
    {"key": "die", "name": "Cutting die", "cents": 10000, "needed_by": ["cut", "round", "tag"]},
    {"key": "ink", "name": "Ink match", "cents": 5000, "split": "by_quantity",
     "needed_by": ["folder", "insert"]},
    {"key": "block", "name": "Stamping block", "cents": 7500, "needed_by": ["foil", "stamp"]}
  ]
}
