@import "stet/look";

@palette { color: #7fd6ff; gray: cool }

.thumbnail { display: inline-block; width: 300px; height: 300px }
