.suspects { margin: 0; text-align: start }
