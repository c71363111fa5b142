نہ گلِ نغمہ ہوں نہ پردۂ ساز
میں ہوں اپنی شکست کی آواز

تو اور آرائشِ خمِ کاکل
میں اور اندیشہ ہائے دور دراز
