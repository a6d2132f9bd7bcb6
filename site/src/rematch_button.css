.rematch { height: auto; max-width: 100%; padding-block: 0.3rem; white-space: normal; overflow-wrap: anywhere }
