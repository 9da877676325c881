{"plan":{"year":2027,"family":{"people":[[2,{"name":"Nana Rose","household":1,"is_taking_part":true}],[3,{"name":"Grandpa Joe","household":1,"is_taking_part":true}],[5,{"name":"Ada","household":4,"is_taking_part":true}],[6,{"name":"Ben O.","household":4,"is_taking_part":true}],[7,{"name":"Chidi","household":4,"is_taking_part":true}],[8,{"name":"Zara","household":4,"is_taking_part":true}],[10,{"name":"Carol","household":9,"is_taking_part":true}],[11,{"name":"Doug","household":9,"is_taking_part":true}],[12,{"name":"Emily","household":9,"is_taking_part":true}],[13,{"name":"Finn","household":9,"is_taking_part":true}],[14,{"name":"Lucy","household":9,"is_taking_part":true}],[16,{"name":"Greta","household":15,"is_taking_part":true}],[17,{"name":"Hans","household":15,"is_taking_part":true}],[18,{"name":"Ingrid","household":15,"is_taking_part":true}],[20,{"name":"Aunt Bea","household":19,"is_taking_part":true}],[22,{"name":"Marco","household":21,"is_taking_part":true}],[23,{"name":"Nina","household":21,"is_taking_part":true}],[24,{"name":"Oscar","household":21,"is_taking_part":true}],[25,{"name":"Paloma","household":21,"is_taking_part":true}],[27,{"name":"Quinn","household":26,"is_taking_part":true}],[28,{"name":"Ravi","household":26,"is_taking_part":true}],[30,{"name":"Sam","household":29,"is_taking_part":true}],[31,{"name":"Tess","household":29,"is_taking_part":true}],[32,{"name":"Ursula","household":29,"is_taking_part":true}],[33,{"name":"Victor","household":29,"is_taking_part":true}],[35,{"name":"Wen","household":34,"is_taking_part":true}],[36,{"name":"Xander","household":34,"is_taking_part":true}],[37,{"name":"Yumi","household":34,"is_taking_part":true}],[39,{"name":"Jack","household":38,"is_taking_part":true}],[40,{"name":"Kate","household":38,"is_taking_part":true}]],"household_names":[[1,"The Grandparents"],[4,"The Okafors"],[9,"Maple Street"],[15,"The Lindqvists"],[19,"The Cottage"],[21,"The Riveras"],[26,"The City Flat"],[29,"The Farm"],[34,"The Chens"],[38,"By the Sea"]],"apart":[],"circle_names":[],"membership":[],"reserved_names":{"Ben":6},"next_id":41},"years_back":2,"past":[[2026,[[2,11],[3,12],[5,13],[6,14],[7,16],[8,17],[10,18],[11,20],[12,22],[13,23],[14,24],[16,25],[17,27],[18,28],[20,30],[22,31],[23,32],[24,33],[25,35],[27,36],[28,37],[30,39],[31,40],[32,2],[33,3],[35,5],[36,6],[37,7],[39,8],[40,10]]],[2025,[[2,27],[3,28],[5,30],[6,31],[7,32],[8,33],[10,35],[11,36],[12,37],[13,39],[14,40],[16,2],[17,3],[18,5],[20,6],[22,7],[23,8],[24,10],[25,11],[27,12],[28,13],[30,14],[31,16],[32,17],[33,18],[35,20],[36,22],[37,23],[39,24],[40,25]]]],"by_hand":[[2,14],[27,3]]},"note":"About $25. Bring it wrapped to Nana’s on the 24th.","gifts":[[23,28],[37,27],[6,40],[33,16],[10,22],[36,10],[32,13],[11,25],[2,14],[24,37],[12,32],[16,6],[14,31],[39,2],[20,39],[7,17],[25,33],[17,23],[31,7],[28,12],[40,36],[5,11],[8,30],[13,18],[35,24],[18,8],[3,20],[22,35],[30,5],[27,3]],"slips":[[2,{"naming":14}],[3,{"naming":20}],[5,{"naming":11}],[6,{"naming":40}],[7,{"naming":17}],[8,{"naming":30}],[10,{"naming":22}],[11,{"naming":25}],[12,{"naming":32}],[13,{"naming":18}],[14,{"naming":31}],[16,{"naming":6}],[17,{"naming":23}],[18,{"naming":8}],[20,{"naming":39}],[22,{"naming":35}],[23,{"naming":28}],[24,{"naming":37}],[25,{"naming":33}],[27,{"naming":3}],[28,{"naming":12}],[30,{"naming":5}],[31,{"naming":7}],[32,{"naming":13}],[33,{"naming":16}],[35,{"naming":24}],[36,{"naming":10}],[37,{"naming":27}],[39,{"naming":2}],[40,{"naming":36}]],"drawn_from":[[2,[14]],[3,[5,6,7,8,10,11,13,16,17,18,20,22,23,24,25,27,30,31,32,33,35,36,37,39,40]],[5,[2,10,11,12,16,17,18,20,22,23,24,25,27,28,31,32,33,35,36,37,39,40]],[6,[2,10,11,12,13,16,17,18,20,22,23,24,25,27,28,30,32,33,35,36,37,39,40]],[7,[2,10,11,12,13,17,18,20,22,23,24,25,27,28,30,31,33,35,36,37,39,40]],[8,[2,10,11,12,13,16,18,20,22,23,24,25,27,28,30,31,32,35,36,37,39,40]],[10,[2,5,6,7,8,16,17,20,22,23,24,25,27,28,30,31,32,33,36,37,39,40]],[11,[2,5,6,7,8,16,17,18,22,23,24,25,27,28,30,31,32,33,35,37,39,40]],[12,[2,5,6,7,8,16,17,18,20,23,24,25,27,28,30,31,32,33,35,36,39,40]],[13,[2,5,6,7,8,16,17,18,20,22,24,25,27,28,30,31,32,33,35,36,37,40]],[14,[2,5,6,7,8,16,17,18,20,22,23,25,27,28,30,31,32,33,35,36,37,39]],[16,[5,6,7,8,10,11,12,13,20,22,23,24,27,28,30,31,32,33,35,36,37,39,40]],[17,[2,5,6,7,8,10,11,12,13,20,22,23,24,25,28,30,31,32,33,35,36,37,39,40]],[18,[2,6,7,8,10,11,12,13,20,22,23,24,25,27,30,31,32,33,35,36,37,39,40]],[20,[2,5,7,8,10,11,12,13,16,17,18,22,23,24,25,27,28,31,32,33,35,36,37,39,40]],[22,[2,5,6,8,10,11,12,13,16,17,18,20,27,28,30,32,33,35,36,37,39,40]],[23,[2,5,6,7,10,11,12,13,16,17,18,20,27,28,30,31,33,35,36,37,39,40]],[24,[2,5,6,7,8,11,12,13,16,17,18,20,27,28,30,31,32,35,36,37,39,40]],[25,[2,5,6,7,8,10,12,13,16,17,18,20,27,28,30,31,32,33,36,37,39,40]],[27,[3]],[28,[2,5,6,7,8,10,11,12,16,17,18,20,22,23,24,25,30,31,32,33,35,36,39,40]],[30,[2,5,6,7,8,10,11,12,13,16,17,18,20,22,23,24,25,27,28,35,36,37,40]],[31,[2,5,6,7,8,10,11,12,13,17,18,20,22,23,24,25,27,28,35,36,37,39]],[32,[5,6,7,8,10,11,12,13,16,18,20,22,23,24,25,27,28,35,36,37,39,40]],[33,[2,5,6,7,8,10,11,12,13,16,17,20,22,23,24,25,27,28,35,36,37,39,40]],[35,[2,6,7,8,10,11,12,13,16,17,18,22,23,24,25,27,28,30,31,32,33,39,40]],[36,[2,5,7,8,10,11,12,13,16,17,18,20,23,24,25,27,28,30,31,32,33,39,40]],[37,[2,5,6,8,10,11,12,13,16,17,18,20,22,24,25,27,28,30,31,32,33,39,40]],[39,[2,5,6,7,10,11,12,13,16,17,18,20,22,23,25,27,28,30,31,32,33,35,36,37]],[40,[2,5,6,7,8,11,12,13,16,17,18,20,22,23,24,27,28,30,31,32,33,35,36,37]]],"earlier_lists":[],"picked_for":[[[30,5],[3,30,37]]],"wishes":[]}