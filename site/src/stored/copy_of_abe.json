{"number":1,"queue":{"tracks":[{"title":"a","artist":"","seconds":240},{"title":"b","artist":"","seconds":240},{"title":"e","artist":"","seconds":240}],"missed":[{"folder":{"id":0,"name":"All"},"how":"filled","track":0,"keys":["1 e"]}],"unsaved":[],"requested":0}}
