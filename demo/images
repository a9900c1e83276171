{"items": [
  {"id": "img-1", "url": "https://media.example/1.jpg", "tags": {
    "product": "harbor-sofa", "revision": "B", "view": "front",
    "options": {"fabric": "linen", "legs": "oak", "layout": "straight"}}},
  {"id": "img-2", "url": "https://media.example/2.jpg", "tags": {
    "product": "harbor-sofa", "revision": "B", "view": "front",
    "options": {"fabric": "linen", "legs": "oak", "layout": "corner"}}},
  {"id": "img-3", "url": "https://media.example/3.jpg", "tags": {
    "product": "harbor-sofa", "revision": "B", "view": "front",
    "options": {"fabric": "velvet", "legs": "oak", "layout": "straight"}}},
  {"id": "img-4", "url": "https://media.example/4.jpg", "tags": {
    "product": "harbor-sofa", "revision": "B", "view": "close-up",
    "options": {"fabric": "linen", "legs": "brass"}}},
  {"id": "img-5", "url": "https://media.example/5.jpg", "tags": {
    "product": "harbor-sofa", "revision": "B", "view": "leg-detail",
    "options": {"legs": "steel"}}},
  {"id": "img-6", "url": "https://media.example/6.jpg", "tags": {
    "product": "harbor-sofa", "revision": "A", "view": "close-up",
    "options": {"fabric": "velvet"}}},
  {"id": "img-7", "url": "https://media.example/7.jpg", "tags": {
    "product": "harbor-sofa", "revision": "B", "view": "front",
    "options": {"fabric": "velvet", "legs": "steel", "layout": "straight"}}},
  {"id": "img-8", "url": "https://media.example/8.jpg", "tags": {
    "product": "harbor-sofa", "revision": "B", "view": "leg-detail",
    "options": {"legs": "brass"}}},
  {"id": "img-9", "url": "https://media.example/9.jpg", "tags": {
    "product": "harbor-sofa", "revision": "B", "view": "front",
    "options": {"fabric": "leather", "layout": "straight"}}},
  {"id": "img-10", "url": "https://media.example/10.jpg", "tags": {
    "product": "dune-futon", "revision": "A", "view": "front",
    "options": {"fabric": "linen"}}}
], "next": null}
