{"outline":{"rows":[{"id":0,"depth":0,"item":{"folder":{"name":"All","way":"in_order","picks":2,"resumes":true}}},{"id":1,"depth":1,"item":{"track":{"title":"a","artist":"","seconds":240}}},{"id":2,"depth":1,"item":{"track":{"title":"b","artist":"","seconds":240}}},{"id":3,"depth":1,"item":{"track":{"title":"c","artist":"","seconds":360}}},{"id":4,"depth":1,"item":{"track":{"title":"d","artist":"","seconds":360}}},{"id":5,"depth":1,"item":{"track":{"title":"e","artist":"","seconds":240}}},{"id":6,"depth":1,"item":{"track":{"title":"f","artist":"","seconds":240}}},{"id":7,"depth":1,"item":{"track":{"title":"g","artist":"","seconds":240}}},{"id":8,"depth":1,"item":{"track":{"title":"h","artist":"","seconds":240}}},{"id":9,"depth":1,"item":{"track":{"title":"i","artist":"","seconds":240}}},{"id":10,"depth":1,"item":{"track":{"title":"j","artist":"","seconds":240}}}]},"earlier":[],"seed":28,"forgotten_copy":0}
