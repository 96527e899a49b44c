{
  "revisions": "sh demo/library.sh list",
  "machines": [
    {
      "name": "x86",
      "build": "sh demo/library.sh build $1",
      "measure": "sh demo/library.sh measure $1 $2"
    }
  ]
}
