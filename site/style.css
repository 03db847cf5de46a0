@import "stet/look";

@palette { color: #e0a94e; gray: warm }

.dig { display: grid; height: 100dvh; }

#bog { display: block; width: 100%; height: 100%; min-height: 0; contain: size; }
