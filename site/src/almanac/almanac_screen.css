.columns { --column-width: 28rem }
