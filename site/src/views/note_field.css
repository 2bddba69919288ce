textarea { min-height: 0; max-height: none; overflow-wrap: anywhere; resize: none; }
