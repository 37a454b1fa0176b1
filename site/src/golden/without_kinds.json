{"title":"The Larch Café","tagline":"Seasonal cooking on Mill Street","footer":"14 Mill Street · 555 0142 · Please tell us about any allergy before you order","courses":[{"id":20,"name":"Soups","editions":["lunch","dinner","takeout"],"blocks":[{"id":21,"kind":"note","name":"","description":"All come with our own sourdough","prices":[],"marks":[],"editions":["lunch","dinner","takeout"]},{"id":22,"kind":"dish","name":"Roasted Tomato","description":"Basil oil and cracked pepper","prices":[{"size":"Cup","amount":"5"},{"size":"Bowl","amount":"8"}],"marks":[2],"editions":["lunch","dinner","takeout"]},{"id":23,"kind":"dish","name":"Clam Chowder","description":"Smoked bacon, new potatoes, thyme","prices":[{"size":"Cup","amount":"6.50"},{"size":"Bowl","amount":"10.50"}],"marks":[5],"editions":["lunch","dinner"]},{"id":24,"kind":"dish","name":"French Onion","description":"Baked under a lid of Gruyère","prices":[{"size":"Bowl","amount":"11"}],"marks":[],"editions":["lunch","dinner"]},{"id":25,"kind":"dish","name":"Red Lentil","description":"Lemon, cumin and crisp shallots","prices":[{"size":"Cup","amount":"5"},{"size":"Bowl","amount":"8.50"}],"marks":[2],"editions":["lunch","takeout"]}]},{"id":30,"name":"Salads","editions":["lunch","dinner","takeout"],"blocks":[{"id":31,"kind":"dish","name":"Beet & Walnut","description":"Goat cheese, watercress, sherry dressing","prices":[{"size":"Half","amount":"8"},{"size":"Whole","amount":"13.50"}],"marks":[1,3,4],"editions":["lunch","dinner","takeout"]},{"id":32,"kind":"dish","name":"Little Gem Caesar","description":"White anchovy, Parmesan, rye crumbs","prices":[{"size":"Half","amount":"8"},{"size":"Whole","amount":"13.50"}],"marks":[],"editions":["lunch","dinner","takeout"]}]},{"id":40,"name":"Sandwiches","editions":["lunch","takeout"],"blocks":[{"id":41,"kind":"dish","name":"Grilled Cheese","description":"Aged cheddar, leeks and apple chutney","prices":[{"size":"","amount":"10"}],"marks":[1],"editions":["lunch","dinner","takeout"]},{"id":42,"kind":"dish","name":"Tarragon Chicken","description":"Celery, grapes and lettuce on a soft roll","prices":[{"size":"","amount":"12.50"}],"marks":[],"editions":["lunch","dinner","takeout"]},{"id":43,"kind":"dish","name":"Smoked Trout","description":"Horseradish cream and pickled cucumber on dark rye","prices":[{"size":"","amount":"13"}],"marks":[],"editions":["lunch","dinner","takeout"]}]},{"id":50,"name":"Mains","editions":["lunch","dinner","takeout"],"blocks":[{"id":51,"kind":"dish","name":"Mushroom Risotto","description":"Chanterelles, brown butter and sage","prices":[{"size":"","amount":"21"}],"marks":[1,3],"editions":["dinner"]},{"id":52,"kind":"dish","name":"Roast Chicken","description":"Half a bird, with bread sauce, charred greens and the juices from the pan","prices":[{"size":"","amount":"24"}],"marks":[],"editions":["dinner"]},{"id":53,"kind":"dish","name":"Braised Short Rib","description":"Celeriac mash and gremolata","prices":[{"size":"","amount":"28"}],"marks":[3],"editions":["dinner"]},{"id":54,"kind":"dish","name":"Today’s Catch","description":"Grilled whole, with fennel and capers","prices":[{"size":"","amount":"MP"}],"marks":[3],"editions":["dinner"]}]},{"id":60,"name":"Set Meals","editions":["lunch","dinner","takeout"],"blocks":[{"id":61,"kind":{"set_meal":[[22,25],[41]]},"name":"The Mill Street Lunch","description":"A cup of soup and a sandwich","prices":[{"size":"","amount":"14"}],"marks":[2,4],"editions":["lunch","takeout"]},{"id":62,"kind":{"set_meal":[[22,32],[51,52],[71]]},"name":"Three-Course Supper","description":"For tables seated before 7","prices":[{"size":"","amount":"34"}],"marks":[],"editions":["dinner"]}]},{"id":70,"name":"Sweets","editions":["lunch","dinner","takeout"],"blocks":[{"id":71,"kind":"dish","name":"Pear & Almond Tart","description":"Warm, with crème fraîche","prices":[{"size":"","amount":"7.50"}],"marks":[1,4],"editions":["lunch","dinner","takeout"]},{"id":72,"kind":"dish","name":"Chocolate Pot","description":"Sea salt and olive oil","prices":[{"size":"","amount":"7"}],"marks":[1,3],"editions":["lunch","dinner","takeout"]}]},{"id":80,"name":"Drinks","editions":["lunch","dinner","takeout"],"blocks":[{"id":81,"kind":"dish","name":"Filter Coffee","description":"","prices":[{"size":"Small","amount":"3"},{"size":"Large","amount":"3.75"}],"marks":[],"editions":["lunch","dinner","takeout"]},{"id":82,"kind":"dish","name":"Latte","description":"Oat milk at no extra charge","prices":[{"size":"Small","amount":"4.25"},{"size":"Large","amount":"5"}],"marks":[],"editions":["lunch","takeout"]},{"id":83,"kind":"dish","name":"Cortado","description":"","prices":[{"size":"Small","amount":"4"}],"marks":[],"editions":["lunch","dinner","takeout"]},{"id":84,"kind":"dish","name":"Rhubarb Lemonade","description":"","prices":[{"size":"Large","amount":"4.50"}],"marks":[],"editions":["lunch","dinner","takeout"]},{"id":85,"kind":"dish","name":"House Red","description":"Gamay, from the Loire","prices":[{"size":"Glass","amount":"9"},{"size":"Bottle","amount":"34"}],"marks":[],"editions":["dinner"]},{"id":86,"kind":"dish","name":"House White","description":"Albariño, from Galicia","prices":[{"size":"Glass","amount":"10"},{"size":"Bottle","amount":"38"}],"marks":[],"editions":["dinner"]}]},{"id":10,"name":"","editions":["lunch","dinner","takeout"],"blocks":[{"id":11,"kind":"note","name":"Order ahead","description":"Ring 555 0142, and it will be ready in fifteen minutes.","prices":[],"marks":[],"editions":["takeout"]}]}],"marks":[{"id":1,"code":"V","meaning":"Vegetarian"},{"id":2,"code":"VG","meaning":"Vegan"},{"id":3,"code":"GF","meaning":"Gluten free"},{"id":4,"code":"N","meaning":"Contains nuts"},{"id":5,"code":"SH","meaning":"Contains shellfish"}],"shelf":[],"places":[],"typeface":"classic","ink":"claret","price_style":"plain","setups":[["lunch",{"hours":"daily from 11 until 3","paper":"letter","columns":2,"text_size":"fit"}],["dinner",{"hours":"Wednesday to Saturday, from 5","paper":"letter","columns":2,"text_size":"fit"}],["takeout",{"hours":"all day","paper":"letter_wide","columns":3,"text_size":"fit"}]],"next_id":100}