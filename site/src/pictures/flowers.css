.library { position: absolute; width: 0; height: 0 }
.thumbnail { flex: none; width: var(--thumbnail, 2.75rem); height: var(--thumbnail, 2.75rem) }

.kind-roses { --pale: #fff1ea; --middle: #f9d0d2; --deep: #f0aab6; --vein: #cf7f90 }
.kind-peonies { --pale: #fdc3a7; --middle: #f79a8b; --deep: #ec7583; --vein: #c2505f }
.kind-hydrangea { --pale: #e3eafc; --middle: #bfcff5; --deep: #a9b3ea; --vein: #7d8fcb }
.kind-wisteria { --pale: #e6d6f7; --middle: #c9aeeb; --deep: #ab8ad9; --vein: #8768b8 }
.kind-eucalyptus { --pale: #b4cdbf; --middle: #93b5a5; --deep: #789f90; --vein: #587f70 }
.kind-fern { --pale: #8fb765; --middle: #6f9f52; --deep: #598a47; --vein: #456f3a }

.tint-0, .tint-1, .tint-2 { stroke: var(--vein); stroke-width: 0.6 }
.tint-0 { fill: var(--middle) }
.tint-1 { fill: var(--pale) }
.tint-2 { fill: var(--deep) }

.swirl { fill: none; stroke-width: 1; stroke-linecap: round }
.leaf { fill: #6c9669; stroke: #4c7550; stroke-width: 0.8 }
.stem { fill: none; stroke: var(--vein); stroke-width: 1.4 }
.glass { fill: #ffe9b4c0; stroke: #a97d33; stroke-width: 1.6; stroke-linejoin: round }
.brass { fill: #a97d33 }
.ring { fill: none; stroke: #a97d33; stroke-width: 2 }
