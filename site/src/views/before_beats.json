{"poses":[[0,{"id":0,"name":"Stand","figure":{"bends":[0,0,-16,10,-9,0,14,14,10,-6],"lift":0}}],[1,{"id":1,"name":"Stride","figure":{"bends":[-6,2,38,28,-18,-14,-26,20,34,-14],"lift":0}}],[2,{"id":2,"name":"Run","figure":{"bends":[-22,7,77,85,-13,-65,-38,80,92,-75],"lift":12}}],[3,{"id":3,"name":"Crouch","figure":{"bends":[-52,22,2,20,118,-108,-16,20,136,-110],"lift":0}}],[4,{"id":4,"name":"Jump","figure":{"bends":[6,6,119,15,-18,-43,99,15,29,-70],"lift":26}}],[5,{"id":5,"name":"Hero landing","figure":{"bends":[-68,23,-47,-10,46,-72,74,-4,166,-106],"lift":0}}],[6,{"id":6,"name":"Wave","figure":{"bends":[4,4,-42,72,-12,0,101,60,8,-8],"lift":0}}],[7,{"id":7,"name":"High kick","figure":{"bends":[25,-17,-85,40,-29,0,60,65,87,4],"lift":0}}],[8,{"id":8,"name":"Handstand","figure":{"bends":[-180,-12,208,-20,25,35,152,20,-20,0],"lift":0}}],[9,{"id":9,"name":"Sit","figure":{"bends":[15,-13,-43,8,73,2,25,40,120,-93],"lift":0}}],[10,{"id":10,"name":"Nap","figure":{"bends":[82,-24,-12,20,8,0,48,-70,56,-96],"lift":0}}],[11,{"id":11,"name":"Faceplant","figure":{"bends":[-110,25,48,-26,72,-82,172,28,62,-107],"lift":0}}],[12,{"id":12,"name":"Disco up","figure":{"bends":[-6,18,-44,90,-14,14,144,2,36,-36],"lift":0}}],[13,{"id":13,"name":"Disco down","figure":{"bends":[-14,-14,-91,-60,-12,0,50,2,54,-54],"lift":0}}]],"clips":[[0,{"id":0,"name":"Step off","from":{"pose":0,"facing":"right"},"to":{"pose":1,"facing":"right"},"frames":5,"can_reverse":true,"can_mirror":true,"motion":{"travel":30,"hop":0,"spin":"no_spin"}}],[1,{"id":1,"name":"Duck","from":{"pose":0,"facing":"right"},"to":{"pose":3,"facing":"right"},"frames":4,"can_reverse":true,"can_mirror":true,"motion":{"travel":0,"hop":0,"spin":"no_spin"}}],[2,{"id":2,"name":"Say hi","from":{"pose":0,"facing":"right"},"to":{"pose":6,"facing":"right"},"frames":6,"can_reverse":true,"can_mirror":false,"motion":{"travel":0,"hop":0,"spin":"no_spin"}}],[3,{"id":3,"name":"Kick","from":{"pose":0,"facing":"right"},"to":{"pose":7,"facing":"right"},"frames":5,"can_reverse":true,"can_mirror":true,"motion":{"travel":0,"hop":0,"spin":"no_spin"}}],[4,{"id":4,"name":"Turn","from":{"pose":0,"facing":"right"},"to":{"pose":0,"facing":"left"},"frames":4,"can_reverse":true,"can_mirror":false,"motion":{"travel":0,"hop":0,"spin":"no_spin"}}],[5,{"id":5,"name":"Speed up","from":{"pose":1,"facing":"right"},"to":{"pose":2,"facing":"right"},"frames":4,"can_reverse":false,"can_mirror":true,"motion":{"travel":55,"hop":0,"spin":"no_spin"}}],[6,{"id":6,"name":"Bound","from":{"pose":2,"facing":"right"},"to":{"pose":2,"facing":"right"},"frames":7,"can_reverse":false,"can_mirror":true,"motion":{"travel":130,"hop":24,"spin":"no_spin"}}],[7,{"id":7,"name":"Skid","from":{"pose":2,"facing":"right"},"to":{"pose":0,"facing":"right"},"frames":6,"can_reverse":false,"can_mirror":true,"motion":{"travel":60,"hop":0,"spin":"no_spin"}}],[8,{"id":8,"name":"Front flip","from":{"pose":2,"facing":"right"},"to":{"pose":5,"facing":"right"},"frames":13,"can_reverse":false,"can_mirror":true,"motion":{"travel":190,"hop":60,"spin":"forward"}}],[9,{"id":9,"name":"Trip","from":{"pose":2,"facing":"right"},"to":{"pose":11,"facing":"right"},"frames":7,"can_reverse":false,"can_mirror":true,"motion":{"travel":110,"hop":20,"spin":"no_spin"}}],[10,{"id":10,"name":"Spring","from":{"pose":3,"facing":"right"},"to":{"pose":4,"facing":"right"},"frames":4,"can_reverse":true,"can_mirror":true,"motion":{"travel":0,"hop":0,"spin":"no_spin"}}],[11,{"id":11,"name":"Backflip","from":{"pose":4,"facing":"right"},"to":{"pose":5,"facing":"right"},"frames":10,"can_reverse":false,"can_mirror":true,"motion":{"travel":-50,"hop":50,"spin":"backward"}}],[12,{"id":12,"name":"Rise","from":{"pose":5,"facing":"right"},"to":{"pose":0,"facing":"right"},"frames":8,"can_reverse":false,"can_mirror":true,"motion":{"travel":0,"hop":0,"spin":"no_spin"}}],[13,{"id":13,"name":"Tip up","from":{"pose":3,"facing":"right"},"to":{"pose":8,"facing":"right"},"frames":9,"can_reverse":true,"can_mirror":true,"motion":{"travel":45,"hop":0,"spin":"no_spin"}}],[14,{"id":14,"name":"Sit down","from":{"pose":3,"facing":"right"},"to":{"pose":9,"facing":"right"},"frames":6,"can_reverse":true,"can_mirror":false,"motion":{"travel":-20,"hop":0,"spin":"no_spin"}}],[15,{"id":15,"name":"Doze off","from":{"pose":9,"facing":"right"},"to":{"pose":10,"facing":"right"},"frames":11,"can_reverse":false,"can_mirror":false,"motion":{"travel":0,"hop":0,"spin":"no_spin"}}],[16,{"id":16,"name":"Boogie","from":{"pose":12,"facing":"right"},"to":{"pose":13,"facing":"right"},"frames":5,"can_reverse":true,"can_mirror":true,"motion":{"travel":0,"hop":0,"spin":"no_spin"}}],[17,{"id":17,"name":"Take five","from":{"pose":13,"facing":"right"},"to":{"pose":0,"facing":"right"},"frames":6,"can_reverse":false,"can_mirror":true,"motion":{"travel":0,"hop":0,"spin":"no_spin"}}]],"trail":{"start":{"pose":0,"facing":"right"},"moves":[{"clip":{"id":2,"name":"Say hi","from":{"pose":0,"facing":"right"},"to":{"pose":6,"facing":"right"},"frames":6,"can_reverse":true,"can_mirror":false,"motion":{"travel":0,"hop":0,"spin":"no_spin"}},"is_reversed":false,"is_mirrored":false},{"clip":{"id":2,"name":"Say hi","from":{"pose":0,"facing":"right"},"to":{"pose":6,"facing":"right"},"frames":6,"can_reverse":true,"can_mirror":false,"motion":{"travel":0,"hop":0,"spin":"no_spin"}},"is_reversed":true,"is_mirrored":false},{"clip":{"id":0,"name":"Step off","from":{"pose":0,"facing":"right"},"to":{"pose":1,"facing":"right"},"frames":5,"can_reverse":true,"can_mirror":true,"motion":{"travel":30,"hop":0,"spin":"no_spin"}},"is_reversed":false,"is_mirrored":false},{"clip":{"id":5,"name":"Speed up","from":{"pose":1,"facing":"right"},"to":{"pose":2,"facing":"right"},"frames":4,"can_reverse":false,"can_mirror":true,"motion":{"travel":55,"hop":0,"spin":"no_spin"}},"is_reversed":false,"is_mirrored":false},{"clip":{"id":8,"name":"Front flip","from":{"pose":2,"facing":"right"},"to":{"pose":5,"facing":"right"},"frames":13,"can_reverse":false,"can_mirror":true,"motion":{"travel":190,"hop":60,"spin":"forward"}},"is_reversed":false,"is_mirrored":false},{"clip":{"id":12,"name":"Rise","from":{"pose":5,"facing":"right"},"to":{"pose":0,"facing":"right"},"frames":8,"can_reverse":false,"can_mirror":true,"motion":{"travel":0,"hop":0,"spin":"no_spin"}},"is_reversed":false,"is_mirrored":false}]}}
