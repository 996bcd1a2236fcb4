.what { font-weight: 400; overflow-wrap: anywhere }
.skeleton { height: 50rem }
.paging { margin-top: 1rem }
