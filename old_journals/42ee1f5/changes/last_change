ù¬=»ÿÌ±R