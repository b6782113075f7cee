{
  "wall": { "width": 8, "height": 4, "roughness_percent": 25 },
  "scaffold": { "bay_width": 3, "lift_height": 2, "sections_per_day": 3 },
  "paint": { "square_meters_per_liter": 8, "coats": 2, "reserve_percent": 10 },
  "windows": [
    [[1, 0], [2, 0], [2, 2], [1, 2]],
    [[3.5, 2.25], [4.5, 2.25], [4.5, 3], [4, 3.5], [3.5, 3]]
  ],
  "stocks": [
    { "name": "white", "can_liters": 3.785 },
    { "name": "blue", "can_liters": 0.946 },
    { "name": "yellow", "can_liters": 0.946 },
    { "name": "red", "can_liters": 0.473 }
  ],
  "colors": [
    { "value": 0, "name": "sky", "recipe": { "white": 4, "blue": 1 } },
    { "value": 1, "name": "sun", "recipe": { "yellow": 9, "red": 1 }, "coats": 3 },
    { "value": 2, "name": "hill", "recipe": { "yellow": 3, "blue": 2, "white": 1 } },
    { "value": 3, "name": "cloud", "recipe": { "white": 1 } }
  ]
}
