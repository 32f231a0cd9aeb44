.varnishes { position: absolute; width: 0; height: 0; }

.sable { --glint: #ffe9c4; --lit: #f0ad5c; --tone: #d9852f; --shade: #93490f; }
.cream { --glint: #ffffff; --lit: #fffaf0; --tone: #f5e7cd; --shade: #bfa37c; }
.umber { --glint: #d9a780; --lit: #94562b; --tone: #6f3a18; --shade: #3d1d0a; }
.black { --glint: #ffffff; --lit: #5a514d; --tone: #201a18; --shade: #0c0908; }
.pink  { --glint: #ffe3e3; --lit: #f79b9b; --tone: #e86f78; --shade: #ad3f4d; }

.glint { stop-color: var(--glint); }
.lit { stop-color: var(--lit); }
.tone { stop-color: var(--tone); }
.shade { stop-color: var(--shade); }

g.sable { fill: url(#varnish-sable); }
g.cream { fill: url(#varnish-cream); }
g.umber { fill: url(#varnish-umber); }
g.black { fill: url(#varnish-black); }
g.pink { fill: url(#varnish-pink); }

.behind-base { clip-path: url(#around-base); }
.outline { stroke: var(--shade); stroke-width: 0.3; stroke-linejoin: round; }

/* The paint has worn off the rims. */
.rim { fill: #e2be86; stroke: #a87c43; stroke-width: 0.2; }
.hole { fill: #38220f; }

.thread { stroke: var(--string); stroke-width: 1.3; stroke-linecap: round; }

/* These two share a leg with another string, which shows on either side of them. */
.thread.string-neck, .thread.string-tail { stroke-width: 0.9; }
