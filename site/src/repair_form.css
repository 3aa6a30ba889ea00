label { min-width: 0; overflow-wrap: anywhere }
