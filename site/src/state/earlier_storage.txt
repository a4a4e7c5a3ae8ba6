last-opened 1799441979528407536
paintings {"folders":[],"last_opened":1,"next_id":3}
paintings/1/1799441978472 {"painting":1,"saves":[0,1799441978472],"dossier":{"painting":{"title":"The Ferry at Dusk","artist":"Hélène Marchais","details":"Oil on canvas, 61 × 82 cm. An invented example."},"clips":[{"id":1,"name":"Hélène Marchais","kind":"artist","is_temporary":false},{"id":2,"name":"Sir Edmund Harcourt","kind":"purchase","is_temporary":false},{"id":3,"name":"Clara Lindauer","kind":"purchase","is_temporary":false},{"id":4,"name":"Ernst Lindauer","kind":"inheritance","is_temporary":false},{"id":5,"name":"Walter Amsler","kind":"acquisition","is_temporary":false},{"id":6,"name":"Whitlock family","kind":"purchase","is_temporary":false},{"id":7,"name":"Marchais studio","kind":"possession","is_temporary":false},{"id":8,"name":"Northgate Gallery","kind":"loan","is_temporary":false},{"id":9,"name":"Lindauer household","kind":"possession","is_temporary":false},{"id":10,"name":"Spedition Kranz","kind":"storage","is_temporary":false},{"id":11,"name":"Kunsthalle Seefeld","kind":"loan","is_temporary":false},{"id":12,"name":"Whitlock household","kind":"possession","is_temporary":false},{"id":13,"name":"Lake Museum","kind":"loan","is_temporary":true},{"id":14,"name":"Paris","kind":"location","is_temporary":false},{"id":15,"name":"London","kind":"location","is_temporary":false},{"id":16,"name":"Vienna","kind":"location","is_temporary":false},{"id":17,"name":"Zürich","kind":"location","is_temporary":false},{"id":18,"name":"Boston","kind":"location","is_temporary":false},{"id":19,"name":"Chicago","kind":"location","is_temporary":true}],"sources":[{"id":20,"title":"The artist's account book","note":"“Le Bac, finished 3 October 1874. Sold to Sir E. Harcourt, and sent to London.”","facts":[{"made":"3 October 1874"},{"dated":[1,"began","3 October 1874"]},{"linked":[1,"passed_to",2]},{"dated":[2,"began","12 March 1881"]},{"linked":[7,"began_with",1]},{"linked":[14,"began_with",1]},{"linked":[7,"ended_with",14]},{"dated":[14,"ended","April 1881"]},{"linked":[14,"passed_to",15]}],"is_set_aside":false},{"id":21,"title":"Northgate Gallery catalogue, 1895","note":"No. 47, “lent by Sir Edmund Harcourt”.","facts":[{"dated":[8,"began","4 May 1895"]},{"dated":[8,"ended","27 July 1895"]},{"linked":[8,"within",2]},{"linked":[8,"within",15]}],"is_set_aside":false},{"id":22,"title":"Undated letter from Clara Lindauer","note":"“I have bought the Ferry from Sir Edmund himself, and it comes from London this week.”","facts":[{"linked":[2,"passed_to",3]},{"linked":[15,"passed_to",16]},{"linked":[16,"began_during",3]},{"linked":[9,"began_with",16]}],"is_set_aside":false},{"id":23,"title":"Will of Clara Lindauer, 1921","note":"“To my son Ernst, the French river picture in the dining room.”","facts":[{"dated":[3,"seen","9 June 1921"]},{"dated":[9,"seen","9 June 1921"]}],"is_set_aside":true},{"id":24,"title":"Probate file, Vienna, 1926","note":"","facts":[{"dated":[3,"ended","17 February 1926"]},{"linked":[3,"passed_to",4]}],"is_set_aside":false},{"id":25,"title":"Warehouse receipt, 1936","note":"One crate, collected from the flat of Dr Ernst Lindauer.","facts":[{"dated":[10,"began","2 October 1936"]},{"linked":[10,"began_during",4]},{"linked":[9,"passed_to",10]},{"linked":[10,"within",16]}],"is_set_aside":false},{"id":26,"title":"Kunsthalle Seefeld loan register","note":"On long loan from W. Amsler. It doesn't say where he got it.","facts":[{"dated":[11,"began","April 1951"]},{"dated":[11,"ended","1962"]},{"linked":[11,"within",5]},{"linked":[11,"within",17]}],"is_set_aside":false},{"id":27,"title":"Amsler sale, Zürich, 1968","note":"Lot 112. The auctioneer's copy names the buyer.","facts":[{"linked":[5,"passed_to",6]},{"dated":[6,"began","21 November 1968"]}],"is_set_aside":false},{"id":28,"title":"Whitlock family papers","note":"A customs entry of 1969, and insurance schedules up to 2026.","facts":[{"linked":[17,"passed_to",18]},{"dated":[18,"began","February 1969"]},{"linked":[12,"began_with",18]},{"dated":[6,"seen","2026"]},{"dated":[12,"seen","2026"]},{"dated":[18,"seen","2026"]}],"is_set_aside":false},{"id":29,"title":"Lake Museum catalogue, 1994","note":"No. 18, “private collection, Boston”.","facts":[{"dated":[13,"began","17 September 1994"]},{"dated":[13,"ended","23 April 1995"]},{"linked":[19,"began_with",13]},{"linked":[19,"ended_with",13]}],"is_set_aside":false},{"id":30,"title":"Harcourt House inventory, 1908","note":"“Morning room: Marchais, a ferry.”","facts":[{"dated":[2,"seen","1908"]}],"is_set_aside":true},{"id":31,"title":"A dealer's memoir, 1957","note":"“Frau Lindauer bought it in 1893, as I well remember.”","facts":[{"dated":[3,"began","1893"]}],"is_set_aside":true}],"next_id":32}}
paintings/1799441979037037475/1799441980128 {"painting":1799441979037037475,"saves":[0,1799441979038,1799441980128]}
paintings/1799441979528407536/1799441981450 {"painting":1799441979528407536,"saves":[0,1799441979529,1799441981450],"dossier":{"painting":{"title":"Pears","artist":"Maes","details":""},"clips":[],"sources":[],"next_id":1}}
paintings/1799441979528407536/1799441981579 {"painting":1799441979528407536,"saves":[0,1799441979529,1799441981579]}
