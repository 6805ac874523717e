<svg xmlns="http://www.w3.org/2000/svg" viewBox="0 0 16 16"><path fill="#1b9e6e" d="M1 1h3v6H1zm4 3h3v3H5z"/><path fill="#9554d4" d="M5 8h3v3H5zm4 0h3v5H9zm4 0h3v7h-3z"/></svg>
