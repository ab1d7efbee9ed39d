.scene { position: relative; overflow: hidden; user-select: none; -webkit-user-select: none }
canvas { position: absolute; inset: 0; width: 100%; height: 100% }
.buckets { isolation: isolate }
