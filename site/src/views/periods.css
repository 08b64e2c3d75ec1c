.set-aside { display: block }
