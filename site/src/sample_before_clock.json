{"roads":{"junctions":[[1,{"name":"County Yard","place":{"x":380,"y":400},"has_salt_shed":true}],[2,{"name":"Birch Corners","place":{"x":30,"y":60},"has_salt_shed":false}],[3,{"name":"Pine Hollow","place":{"x":400,"y":10},"has_salt_shed":false}],[4,{"name":"North Gate","place":{"x":770,"y":70},"has_salt_shed":false}],[5,{"name":"Quarry","place":{"x":1150,"y":10},"has_salt_shed":false}],[6,{"name":"Westfield","place":{"x":-10,"y":430},"has_salt_shed":false}],[7,{"name":"Courthouse","place":{"x":730,"y":440},"has_salt_shed":false}],[8,{"name":"Hospital","place":{"x":1030,"y":400},"has_salt_shed":false}],[9,{"name":"Eastport","place":{"x":1370,"y":560},"has_salt_shed":true}],[10,{"name":"Miller Farm","place":{"x":70,"y":810},"has_salt_shed":false}],[11,{"name":"Old Mill","place":{"x":400,"y":780},"has_salt_shed":false}],[12,{"name":"High School","place":{"x":760,"y":750},"has_salt_shed":false}],[13,{"name":"Loon Lake","place":{"x":1090,"y":860},"has_salt_shed":false}],[14,{"name":"Cedar Swamp","place":{"x":310,"y":1050},"has_salt_shed":false}],[15,{"name":"South Fork","place":{"x":720,"y":1070},"has_salt_shed":false}]],"segments":[[16,{"name":"Highway 12","from":6,"to":1,"length":4.00,"forward_lanes":1,"backward_lanes":1,"priority":"arterial"}],[17,{"name":"Highway 12","from":1,"to":7,"length":3.60,"forward_lanes":2,"backward_lanes":2,"priority":"emergency"}],[18,{"name":"Highway 12","from":7,"to":8,"length":3.00,"forward_lanes":2,"backward_lanes":2,"priority":"emergency"}],[19,{"name":"Highway 12","from":8,"to":9,"length":3.80,"forward_lanes":1,"backward_lanes":1,"priority":"arterial"}],[20,{"name":"State Road 7","from":4,"to":7,"length":3.80,"forward_lanes":1,"backward_lanes":1,"priority":"arterial"}],[21,{"name":"State Road 7","from":7,"to":12,"length":3.20,"forward_lanes":1,"backward_lanes":1,"priority":"arterial"}],[22,{"name":"State Road 7","from":12,"to":15,"length":3.20,"forward_lanes":1,"backward_lanes":1,"priority":"collector"}],[23,{"name":"Ridge Road","from":2,"to":3,"length":3.80,"forward_lanes":1,"backward_lanes":1,"priority":"local"}],[24,{"name":"Ridge Road","from":3,"to":4,"length":3.90,"forward_lanes":1,"backward_lanes":1,"priority":"collector"}],[25,{"name":"Ridge Road","from":4,"to":5,"length":4.00,"forward_lanes":1,"backward_lanes":1,"priority":"collector"}],[26,{"name":"Quarry Road","from":5,"to":8,"length":4.20,"forward_lanes":1,"backward_lanes":1,"priority":"collector","bridge_limit":28.0}],[27,{"name":"Town Line Road","from":2,"to":6,"length":3.80,"forward_lanes":1,"backward_lanes":1,"priority":"local"}],[28,{"name":"Town Line Road","from":6,"to":10,"length":3.90,"forward_lanes":1,"backward_lanes":1,"priority":"local"}],[29,{"name":"Hollow Road","from":3,"to":1,"length":4.00,"forward_lanes":1,"backward_lanes":1,"priority":"collector"}],[30,{"name":"Mill Road","from":1,"to":11,"length":3.80,"forward_lanes":1,"backward_lanes":1,"priority":"collector"}],[31,{"name":"Creek Road","from":10,"to":11,"length":3.40,"forward_lanes":1,"backward_lanes":1,"priority":"local","bridge_limit":18.0}],[32,{"name":"School Road","from":11,"to":12,"length":3.60,"forward_lanes":1,"backward_lanes":1,"priority":"collector"}],[33,{"name":"Lake Road","from":12,"to":13,"length":3.50,"forward_lanes":1,"backward_lanes":1,"priority":"local"}],[34,{"name":"Lake Road","from":13,"to":9,"length":4.10,"forward_lanes":1,"backward_lanes":1,"priority":"local","bridge_limit":24.0}],[35,{"name":"Swamp Lane","from":11,"to":14,"length":2.90,"forward_lanes":1,"backward_lanes":1,"priority":"local"}]],"next_id":36},"trucks":[[1,{"name":"Truck 11","empty_weight":19.0,"hopper":10.0,"is_retired":false}],[3,{"name":"Truck 14","empty_weight":14.0,"hopper":6.0,"is_retired":false}],[5,{"name":"Truck 7","empty_weight":11.0,"hopper":5.5,"is_retired":false}],[7,{"name":"Truck 16","empty_weight":15.0,"hopper":7.0,"is_retired":false}],[9,{"name":"Truck 21","empty_weight":18.0,"hopper":9.0,"is_retired":false}],[10,{"name":"Truck 5","empty_weight":10.0,"hopper":5.0,"is_retired":false}],[11,{"name":"Truck 3","empty_weight":7.0,"hopper":3.0,"is_retired":false}]],"routes":[[2,{"name":"Highway","start":1,"color":"blue","salt_rate":400,"truck":1,"steps":[{"segment":17,"direction":"forward","blade":{"down":1}},{"segment":18,"direction":"forward","blade":{"down":1}},{"segment":19,"direction":"forward","blade":{"down":1}},{"segment":19,"direction":"backward","blade":{"down":1}},{"segment":18,"direction":"backward","blade":{"down":1}},{"segment":17,"direction":"backward","blade":{"down":1}},{"segment":16,"direction":"backward","blade":{"down":1}},{"segment":16,"direction":"forward","blade":{"down":1}},{"segment":17,"direction":"forward","blade":{"down":2}},{"segment":18,"direction":"forward","blade":{"down":2}},{"segment":18,"direction":"backward","blade":"up"},{"segment":17,"direction":"backward","blade":{"down":2}}]}],[4,{"name":"North Ridge","start":1,"color":"purple","salt_rate":400,"truck":3,"steps":[{"segment":29,"direction":"backward","blade":{"down":1}},{"segment":24,"direction":"forward","blade":{"down":1}},{"segment":25,"direction":"forward","blade":{"down":1}},{"segment":26,"direction":"forward","blade":{"down":1}},{"segment":26,"direction":"backward","blade":{"down":1}},{"segment":25,"direction":"backward","blade":{"down":1}},{"segment":20,"direction":"forward","blade":{"down":1}},{"segment":20,"direction":"backward","blade":{"down":1}},{"segment":24,"direction":"backward","blade":{"down":1}},{"segment":29,"direction":"forward","blade":{"down":1}}]}],[6,{"name":"West Farms","start":1,"color":"green","salt_rate":250,"truck":5,"steps":[{"segment":30,"direction":"forward","blade":{"down":1}},{"segment":31,"direction":"backward","blade":{"down":1}},{"segment":28,"direction":"backward","blade":{"down":1}},{"segment":27,"direction":"backward","blade":{"down":1}},{"segment":23,"direction":"forward","blade":{"down":1}},{"segment":23,"direction":"backward","blade":{"down":1}},{"segment":27,"direction":"forward","blade":{"down":1}},{"segment":28,"direction":"forward","blade":{"down":1}},{"segment":31,"direction":"forward","blade":{"down":1}},{"segment":30,"direction":"backward","blade":{"down":1}}]}],[8,{"name":"Lakeside","start":1,"color":"teal","salt_rate":300,"truck":7,"steps":[{"segment":30,"direction":"forward","blade":"up"},{"segment":32,"direction":"forward","blade":{"down":1}},{"segment":33,"direction":"forward","blade":{"down":1}},{"segment":34,"direction":"forward","blade":{"down":1}},{"segment":34,"direction":"backward","blade":{"down":1}},{"segment":33,"direction":"backward","blade":{"down":1}},{"segment":21,"direction":"backward","blade":{"down":1}},{"segment":22,"direction":"forward","blade":{"down":1}},{"segment":22,"direction":"backward","blade":{"down":1}},{"segment":32,"direction":"backward","blade":{"down":1}},{"segment":30,"direction":"backward","blade":"up"}]}]],"next_id":12}