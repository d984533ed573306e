.crop-field { --gap: 0.375rem }
.advice { margin: 0; font-size: 0.85rem }
