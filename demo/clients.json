{
  "subscribers": [
    {"id": 1, "secret": "000102030405060708090a0b0c0d0e0f", "escalate": {"to": 9, "bit": 4, "after": 3}},
    {"id": 2, "secret": "202122232425262728292a2b2c2d2e2f", "escalate": {"to": 9, "bit": 4, "after": 3}},
    {"id": 9, "secret": "909192939495969798999a9b9c9d9e9f"}
  ],
  "publishers": [{"id": 100, "secret": "101112131415161718191a1b1c1d1e1f"}]
}
