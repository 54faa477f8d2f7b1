{
  "fields": {"user": "account", "from": "address", "file": "path", "message": "text"},
  "names": ["Falcon"],
  "domains": ["corp.example"],
  "ordinary_words": ["home", "log"],
  "reviewers": {
    "acme": {
      "action": "keep",
      "user": "replace",
      "from": "replace",
      "file": "replace",
      "message": "replace"
    }
  }
}
