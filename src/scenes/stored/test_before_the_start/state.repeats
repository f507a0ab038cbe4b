.IÌÔ>ŒG[h%cU›ÇèS¹„ªµvî•¿CÈVË(ÑV