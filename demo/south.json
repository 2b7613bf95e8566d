[
  {"id": "88", "night": "2016-08-09", "beach": "Playa Sur", "activity": "nest", "species": "green", "shell_cm": 103.2,
   "tags": [
     {"number": "CR4102", "flipper": "front_left", "event": "applied"},
     {"number": "CR4103", "flipper": "front_right", "event": "applied"}]},
  {"id": "301", "copy_of": {"project": "north", "id": "433"}, "night": "2019-08-02", "beach": "Playa Norte", "activity": "nest", "species": "green", "shell_cm": 104.4,
   "tags": [
     {"number": "CR4102", "flipper": "front_left"},
     {"number": "NT2207", "flipper": "front_right"}]},
  {"id": "540", "night": "2022-08-17", "beach": "Playa Sur", "activity": "nest", "species": "green", "shell_cm": 105.0,
   "tags": [
     {"number": "PS-7719", "flipper": "front_left", "event": "applied"},
     {"number": "NT-2207", "flipper": "front_right"}]},
  {"id": "575", "night": "2023-04-22", "beach": "Playa Sur", "activity": "nest", "species": "leatherback", "shell_cm": 152.0,
   "tags": [
     {"number": "CR4103", "flipper": "rear_right"}]},
  {"id": "190", "night": "2018-07-28", "beach": "Playa Sur", "activity": "nest", "species": "green", "shell_cm": 98.7,
   "tags": [
     {"number": "CR1233", "flipper": "front_left", "event": "applied"},
     {"number": "CR1234", "flipper": "front_right", "event": "applied"}]}
]
