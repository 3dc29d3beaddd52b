.board { display: grid; gap: 1.5rem; margin-top: 1.5rem; grid-template: "stall" "baskets" "journal" / minmax(0, 1fr); align-items: start }
@media (min-width: 62rem) {
  .board { grid-template: "baskets stall" auto "baskets journal" 1fr / minmax(0, 1fr) 20rem }
}

.baskets { grid-area: baskets; display: grid; gap: 1.5rem }
.basket { display: grid; gap: 0.9rem }
.basket h2 { overflow-wrap: anywhere }
.basket ul { display: grid; gap: 0.9rem 0.6rem; grid-template-columns: repeat(auto-fill, minmax(min(11.5rem, 45%), 1fr)); padding: 0; list-style: none }
.purse { font-size: 0.85rem }
