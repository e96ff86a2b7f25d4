# Greetings at Light Speed
A trading galaxy where news travels no faster than light. It's a TCP server that players reach with a plain line-by-line client.
