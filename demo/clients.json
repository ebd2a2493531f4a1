{
  "subscribers": [{"id": 1, "secret": "000102030405060708090a0b0c0d0e0f"}],
  "publishers": [{"id": 100, "secret": "101112131415161718191a1b1c1d1e1f"}]
}
