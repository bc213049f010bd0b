
785096917 20428 31 2 5329
