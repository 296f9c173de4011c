# shadowpack

Compresses baked shadow maps by fitting shared planes through the insides of solid objects.
