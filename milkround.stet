// Plans a dairy cooperative's tanker rounds.
