.price-tag rect { fill: var(--paper); stroke: #55847e }

/* tags.stet fits the tags to both sizes of type, and this one is quote_type in picture/frame.stet. */
.price-tag text { fill: var(--ink); font: 700 17px var(--font-heading) }

/* This is 11.8 pixels when the widest shot, of 1,260, is on a screen that's 390 wide. */
.large text { font-size: 38px }

.stranding rect { fill: var(--berry); stroke: none }
.stranding text { fill: white }
