code { padding: 0; border: 0; background: none; font-size: 0.78rem; overflow-wrap: anywhere }
