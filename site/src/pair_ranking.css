/* style.css has the rows' look, which the suggestions share. */
li b { margin-inline-end: 0.5rem }
