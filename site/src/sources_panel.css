.sources li { overflow-wrap: anywhere }
dialog { overflow-wrap: anywhere }
.merge p { margin-block: 0 }
.moved { max-height: 7.5lh; overflow-y: auto }
