{
  "revisions": "sh demo/library.sh list",
  "machines": [
    {
      "name": "arm",
      "build": "sh demo/library.sh build $1",
      "measure": "sh demo/library.sh measure $1 $2",
      "run_timeout_seconds": 5
    },
    {
      "name": "x86",
      "build": "sh demo/library.sh build $1",
      "measure": "sh demo/library.sh measure $1 $2"
    }
  ]
}
