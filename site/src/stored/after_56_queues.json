{"outline":{"rows":[{"id":0,"depth":0,"item":{"folder":{"name":"All","way":"in_order","picks":2,"resumes":true}}},{"id":1,"depth":1,"item":{"track":{"title":"t1","artist":"","seconds":240}}},{"id":2,"depth":1,"item":{"track":{"title":"t2","artist":"","seconds":240}}},{"id":3,"depth":1,"item":{"track":{"title":"t3","artist":"","seconds":240}}},{"id":4,"depth":1,"item":{"track":{"title":"t4","artist":"","seconds":240}}},{"id":5,"depth":1,"item":{"track":{"title":"t5","artist":"","seconds":240}}},{"id":6,"depth":1,"item":{"track":{"title":"t6","artist":"","seconds":240}}},{"id":7,"depth":1,"item":{"track":{"title":"t7","artist":"","seconds":240}}},{"id":8,"depth":1,"item":{"track":{"title":"t8","artist":"","seconds":240}}},{"id":9,"depth":1,"item":{"track":{"title":"t9","artist":"","seconds":240}}},{"id":10,"depth":1,"item":{"track":{"title":"t10","artist":"","seconds":240}}},{"id":11,"depth":1,"item":{"track":{"title":"t11","artist":"","seconds":240}}},{"id":12,"depth":1,"item":{"track":{"title":"t12","artist":"","seconds":240}}},{"id":13,"depth":1,"item":{"track":{"title":"t13","artist":"","seconds":240}}},{"id":14,"depth":1,"item":{"track":{"title":"t14","artist":"","seconds":240}}},{"id":15,"depth":1,"item":{"track":{"title":"t15","artist":"","seconds":240}}},{"id":16,"depth":1,"item":{"track":{"title":"t16","artist":"","seconds":240}}},{"id":17,"depth":1,"item":{"track":{"title":"t17","artist":"","seconds":240}}},{"id":18,"depth":1,"item":{"track":{"title":"t18","artist":"","seconds":240}}},{"id":19,"depth":1,"item":{"track":{"title":"t19","artist":"","seconds":240}}},{"id":20,"depth":1,"item":{"track":{"title":"t20","artist":"","seconds":240}}},{"id":21,"depth":1,"item":{"track":{"title":"t21","artist":"","seconds":240}}},{"id":22,"depth":1,"item":{"track":{"title":"t22","artist":"","seconds":240}}},{"id":23,"depth":1,"item":{"track":{"title":"t23","artist":"","seconds":240}}},{"id":24,"depth":1,"item":{"track":{"title":"t24","artist":"","seconds":240}}},{"id":25,"depth":1,"item":{"track":{"title":"t25","artist":"","seconds":240}}},{"id":26,"depth":1,"item":{"track":{"title":"t26","artist":"","seconds":240}}},{"id":27,"depth":1,"item":{"track":{"title":"t27","artist":"","seconds":240}}},{"id":28,"depth":1,"item":{"track":{"title":"t28","artist":"","seconds":240}}},{"id":29,"depth":1,"item":{"track":{"title":"t29","artist":"","seconds":240}}},{"id":30,"depth":1,"item":{"track":{"title":"t30","artist":"","seconds":240}}},{"id":31,"depth":1,"item":{"track":{"title":"t31","artist":"","seconds":240}}},{"id":32,"depth":1,"item":{"track":{"title":"t32","artist":"","seconds":240}}},{"id":33,"depth":1,"item":{"track":{"title":"t33","artist":"","seconds":240}}},{"id":34,"depth":1,"item":{"track":{"title":"t34","artist":"","seconds":240}}},{"id":35,"depth":1,"item":{"track":{"title":"t35","artist":"","seconds":240}}},{"id":36,"depth":1,"item":{"track":{"title":"t36","artist":"","seconds":240}}},{"id":37,"depth":1,"item":{"track":{"title":"t37","artist":"","seconds":240}}},{"id":38,"depth":1,"item":{"track":{"title":"t38","artist":"","seconds":240}}},{"id":39,"depth":1,"item":{"track":{"title":"t39","artist":"","seconds":240}}},{"id":40,"depth":1,"item":{"track":{"title":"t40","artist":"","seconds":240}}},{"id":41,"depth":1,"item":{"track":{"title":"t41","artist":"","seconds":240}}},{"id":42,"depth":1,"item":{"track":{"title":"t42","artist":"","seconds":240}}},{"id":43,"depth":1,"item":{"track":{"title":"t43","artist":"","seconds":240}}},{"id":44,"depth":1,"item":{"track":{"title":"t44","artist":"","seconds":240}}},{"id":45,"depth":1,"item":{"track":{"title":"t45","artist":"","seconds":240}}},{"id":46,"depth":1,"item":{"track":{"title":"t46","artist":"","seconds":240}}},{"id":47,"depth":1,"item":{"track":{"title":"t47","artist":"","seconds":240}}},{"id":48,"depth":1,"item":{"track":{"title":"t48","artist":"","seconds":240}}},{"id":49,"depth":1,"item":{"track":{"title":"t49","artist":"","seconds":240}}},{"id":50,"depth":1,"item":{"track":{"title":"t50","artist":"","seconds":240}}},{"id":51,"depth":1,"item":{"track":{"title":"t51","artist":"","seconds":240}}},{"id":52,"depth":1,"item":{"track":{"title":"t52","artist":"","seconds":240}}},{"id":53,"depth":1,"item":{"track":{"title":"t53","artist":"","seconds":240}}},{"id":54,"depth":1,"item":{"track":{"title":"t54","artist":"","seconds":240}}},{"id":55,"depth":1,"item":{"track":{"title":"t55","artist":"","seconds":240}}},{"id":56,"depth":1,"item":{"track":{"title":"t56","artist":"","seconds":240}}},{"id":57,"depth":1,"item":{"track":{"title":"t57","artist":"","seconds":240}}},{"id":58,"depth":1,"item":{"track":{"title":"t58","artist":"","seconds":240}}},{"id":59,"depth":1,"item":{"track":{"title":"t59","artist":"","seconds":240}}},{"id":60,"depth":1,"item":{"track":{"title":"t60","artist":"","seconds":240}}}]},"earlier":[{"number":1,"tracks":[],"missed":[{"folder":{"id":0,"name":"All"},"how":"early","track":0,"keys":["3 t58"]}],"unsaved":[],"requested":1},{"number":2,"tracks":[],"missed":[],"unsaved":[{"track":0,"key":"2 t1"}],"requested":0},{"number":3,"tracks":[],"missed":[],"unsaved":[{"track":0,"key":"2 t2"}],"requested":0},{"number":4,"tracks":[],"missed":[],"unsaved":[{"track":0,"key":"2 t3"}],"requested":0},{"number":5,"tracks":[],"missed":[],"unsaved":[{"track":0,"key":"2 t4"}],"requested":0},{"number":6,"tracks":[],"missed":[],"unsaved":[{"track":0,"key":"2 t5"}],"requested":0},{"number":7,"tracks":[{"title":"t6","artist":"","seconds":240}],"missed":[],"unsaved":[],"requested":0},{"number":8,"tracks":[{"title":"t7","artist":"","seconds":240}],"missed":[],"unsaved":[],"requested":0},{"number":9,"tracks":[{"title":"t8","artist":"","seconds":240}],"missed":[],"unsaved":[],"requested":0},{"number":10,"tracks":[{"title":"t9","artist":"","seconds":240}],"missed":[],"unsaved":[],"requested":0},{"number":11,"tracks":[{"title":"t10","artist":"","seconds":240}],"missed":[],"unsaved":[],"requested":0},{"number":12,"tracks":[{"title":"t11","artist":"","seconds":240}],"missed":[],"unsaved":[],"requested":0},{"number":13,"tracks":[{"title":"t12","artist":"","seconds":240}],"missed":[],"unsaved":[],"requested":0},{"number":14,"tracks":[{"title":"t13","artist":"","seconds":240}],"missed":[],"unsaved":[],"requested":0},{"number":15,"tracks":[{"title":"t14","artist":"","seconds":240}],"missed":[],"unsaved":[],"requested":0},{"number":16,"tracks":[{"title":"t15","artist":"","seconds":240}],"missed":[],"unsaved":[],"requested":0},{"number":17,"tracks":[{"title":"t16","artist":"","seconds":240}],"missed":[],"unsaved":[],"requested":0},{"number":18,"tracks":[{"title":"t17","artist":"","seconds":240}],"missed":[],"unsaved":[],"requested":0},{"number":19,"tracks":[{"title":"t18","artist":"","seconds":240}],"missed":[],"unsaved":[],"requested":0},{"number":20,"tracks":[{"title":"t19","artist":"","seconds":240}],"missed":[],"unsaved":[],"requested":0},{"number":21,"tracks":[{"title":"t20","artist":"","seconds":240}],"missed":[],"unsaved":[],"requested":0},{"number":22,"tracks":[{"title":"t21","artist":"","seconds":240}],"missed":[],"unsaved":[],"requested":0},{"number":23,"tracks":[{"title":"t22","artist":"","seconds":240}],"missed":[],"unsaved":[],"requested":0},{"number":24,"tracks":[{"title":"t23","artist":"","seconds":240}],"missed":[],"unsaved":[],"requested":0},{"number":25,"tracks":[{"title":"t24","artist":"","seconds":240}],"missed":[],"unsaved":[],"requested":0},{"number":26,"tracks":[{"title":"t25","artist":"","seconds":240}],"missed":[],"unsaved":[],"requested":0},{"number":27,"tracks":[{"title":"t26","artist":"","seconds":240}],"missed":[],"unsaved":[],"requested":0},{"number":28,"tracks":[{"title":"t27","artist":"","seconds":240}],"missed":[],"unsaved":[],"requested":0},{"number":29,"tracks":[{"title":"t28","artist":"","seconds":240}],"missed":[],"unsaved":[],"requested":0},{"number":30,"tracks":[{"title":"t29","artist":"","seconds":240}],"missed":[],"unsaved":[],"requested":0},{"number":31,"tracks":[{"title":"t30","artist":"","seconds":240}],"missed":[],"unsaved":[],"requested":0},{"number":32,"tracks":[{"title":"t31","artist":"","seconds":240}],"missed":[],"unsaved":[],"requested":0},{"number":33,"tracks":[{"title":"t32","artist":"","seconds":240}],"missed":[],"unsaved":[],"requested":0},{"number":34,"tracks":[{"title":"t33","artist":"","seconds":240}],"missed":[],"unsaved":[],"requested":0},{"number":35,"tracks":[{"title":"t34","artist":"","seconds":240}],"missed":[],"unsaved":[],"requested":0},{"number":36,"tracks":[{"title":"t35","artist":"","seconds":240}],"missed":[],"unsaved":[],"requested":0},{"number":37,"tracks":[{"title":"t36","artist":"","seconds":240}],"missed":[],"unsaved":[],"requested":0},{"number":38,"tracks":[{"title":"t37","artist":"","seconds":240}],"missed":[],"unsaved":[],"requested":0},{"number":39,"tracks":[{"title":"t38","artist":"","seconds":240}],"missed":[],"unsaved":[],"requested":0},{"number":40,"tracks":[{"title":"t39","artist":"","seconds":240}],"missed":[],"unsaved":[],"requested":0},{"number":41,"tracks":[{"title":"t40","artist":"","seconds":240}],"missed":[],"unsaved":[],"requested":0},{"number":42,"tracks":[{"title":"t41","artist":"","seconds":240}],"missed":[],"unsaved":[],"requested":0},{"number":43,"tracks":[{"title":"t42","artist":"","seconds":240}],"missed":[],"unsaved":[],"requested":0},{"number":44,"tracks":[{"title":"t43","artist":"","seconds":240}],"missed":[],"unsaved":[],"requested":0},{"number":45,"tracks":[{"title":"t44","artist":"","seconds":240}],"missed":[],"unsaved":[],"requested":0},{"number":46,"tracks":[{"title":"t45","artist":"","seconds":240}],"missed":[],"unsaved":[],"requested":0},{"number":47,"tracks":[{"title":"t46","artist":"","seconds":240}],"missed":[],"unsaved":[],"requested":0},{"number":48,"tracks":[{"title":"t47","artist":"","seconds":240}],"missed":[],"unsaved":[],"requested":0},{"number":49,"tracks":[{"title":"t48","artist":"","seconds":240}],"missed":[],"unsaved":[],"requested":0},{"number":50,"tracks":[{"title":"t49","artist":"","seconds":240}],"missed":[],"unsaved":[],"requested":0},{"number":51,"tracks":[{"title":"t50","artist":"","seconds":240}],"missed":[],"unsaved":[],"requested":0},{"number":52,"tracks":[{"title":"t51","artist":"","seconds":240}],"missed":[],"unsaved":[],"requested":0},{"number":53,"tracks":[{"title":"t52","artist":"","seconds":240}],"missed":[],"unsaved":[],"requested":0},{"number":54,"tracks":[{"title":"t53","artist":"","seconds":240}],"missed":[],"unsaved":[],"requested":0},{"number":55,"tracks":[{"title":"t54","artist":"","seconds":240}],"missed":[],"unsaved":[],"requested":0},{"number":56,"tracks":[{"title":"t55","artist":"","seconds":240}],"missed":[],"unsaved":[],"requested":0}],"seed":2926122525,"forgotten_copy":0}
