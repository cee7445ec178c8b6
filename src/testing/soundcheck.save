{"songs":[{"title":"Soundcheck","plan":[{"hands":{"play":1},"foot":{"loop_index":0,"switch":"record"}},{"hands":{"play":2}},{"hands":{"pick_up":"sax"},"foot":{"loop_index":0,"switch":"record"}},{"hands":"rest"},{"hands":{"play":1}},{"hands":{"play":1}},{"hands":{"play":2}},{"hands":"rest"}],"best":[{"hands":{"play":1},"foot":{"loop_index":0,"switch":"record"}},{"hands":{"play":2}},{"hands":{"pick_up":"sax"},"foot":{"loop_index":0,"switch":"record"}},{"hands":"rest"},{"hands":{"play":1}},{"hands":{"play":1}},{"hands":{"play":2}},{"hands":{"play":3}}]},{"title":"Bumper to Bumper","plan":[{"hands":"rest"},{"hands":"rest"},{"hands":"rest"},{"hands":"rest"},{"hands":"rest"},{"hands":"rest"},{"hands":"rest"},{"hands":"rest"},{"hands":"rest"},{"hands":"rest"},{"hands":"rest"},{"hands":"rest"}]},{"title":"Tunnel","plan":[{"hands":"rest"},{"hands":"rest"},{"hands":"rest"},{"hands":"rest"},{"hands":"rest"},{"hands":"rest"},{"hands":"rest"},{"hands":"rest"},{"hands":"rest"},{"hands":"rest"},{"hands":"rest"},{"hands":"rest"}]},{"title":"Exit Only","plan":[{"hands":"rest"},{"hands":"rest"},{"hands":"rest"},{"hands":"rest"},{"hands":"rest"},{"hands":"rest"},{"hands":"rest"},{"hands":"rest"},{"hands":"rest"},{"hands":"rest"},{"hands":"rest"},{"hands":"rest"},{"hands":"rest"},{"hands":"rest"}]},{"title":"Low Clearance","plan":[{"hands":"rest"},{"hands":"rest"},{"hands":"rest"},{"hands":"rest"},{"hands":"rest"},{"hands":"rest"},{"hands":"rest"},{"hands":"rest"},{"hands":"rest"},{"hands":"rest"},{"hands":"rest"},{"hands":"rest"},{"hands":"rest"},{"hands":"rest"},{"hands":"rest"},{"hands":"rest"}]},{"title":"Two Lanes","plan":[{"hands":"rest"},{"hands":"rest"},{"hands":"rest"},{"hands":"rest"},{"hands":"rest"},{"hands":"rest"},{"hands":"rest"},{"hands":"rest"},{"hands":"rest"},{"hands":"rest"},{"hands":"rest"},{"hands":"rest"},{"hands":"rest"},{"hands":"rest"},{"hands":"rest"},{"hands":"rest"}]},{"title":"Carpool","plan":[{"hands":"rest"},{"hands":"rest"},{"hands":"rest"},{"hands":"rest"},{"hands":"rest"},{"hands":"rest"},{"hands":"rest"},{"hands":"rest"},{"hands":"rest"},{"hands":"rest"},{"hands":"rest"},{"hands":"rest"},{"hands":"rest"},{"hands":"rest"},{"hands":"rest"},{"hands":"rest"},{"hands":"rest"},{"hands":"rest"}]},{"title":"Rear-View Mirror","plan":[{"hands":"rest"},{"hands":"rest"},{"hands":"rest"},{"hands":"rest"},{"hands":"rest"},{"hands":"rest"},{"hands":"rest"},{"hands":"rest"},{"hands":"rest"},{"hands":"rest"},{"hands":"rest"},{"hands":"rest"},{"hands":"rest"},{"hands":"rest"},{"hands":"rest"},{"hands":"rest"},{"hands":"rest"},{"hands":"rest"}]},{"title":"Slip Road","plan":[{"hands":"rest"},{"hands":"rest"},{"hands":"rest"},{"hands":"rest"},{"hands":"rest"},{"hands":"rest"},{"hands":"rest"},{"hands":"rest"},{"hands":"rest"},{"hands":"rest"},{"hands":"rest"},{"hands":"rest"},{"hands":"rest"},{"hands":"rest"},{"hands":"rest"},{"hands":"rest"},{"hands":"rest"},{"hands":"rest"}]},{"title":"Detour","plan":[{"hands":"rest"},{"hands":"rest"},{"hands":"rest"},{"hands":"rest"},{"hands":"rest"},{"hands":"rest"},{"hands":"rest"},{"hands":"rest"},{"hands":"rest"},{"hands":"rest"},{"hands":"rest"},{"hands":"rest"},{"hands":"rest"},{"hands":"rest"},{"hands":"rest"},{"hands":"rest"},{"hands":"rest"},{"hands":"rest"},{"hands":"rest"},{"hands":"rest"}]},{"title":"Dead Stop","plan":[{"hands":"rest"},{"hands":"rest"},{"hands":"rest"},{"hands":"rest"},{"hands":"rest"},{"hands":"rest"},{"hands":"rest"},{"hands":"rest"},{"hands":"rest"},{"hands":"rest"},{"hands":"rest"},{"hands":"rest"},{"hands":"rest"},{"hands":"rest"},{"hands":"rest"},{"hands":"rest"},{"hands":"rest"},{"hands":"rest"},{"hands":"rest"},{"hands":"rest"}]},{"title":"Headlights","plan":[{"hands":"rest"},{"hands":"rest"},{"hands":"rest"},{"hands":"rest"},{"hands":"rest"},{"hands":"rest"},{"hands":"rest"},{"hands":"rest"},{"hands":"rest"},{"hands":"rest"},{"hands":"rest"},{"hands":"rest"},{"hands":"rest"},{"hands":"rest"},{"hands":"rest"},{"hands":"rest"},{"hands":"rest"},{"hands":"rest"},{"hands":"rest"},{"hands":"rest"},{"hands":"rest"},{"hands":"rest"}]}]}