.crop-field { --gap: 0.375rem }
