# Thumping for the Middle

A drafting game about melons, which players reach with a line-by-line TCP client.
