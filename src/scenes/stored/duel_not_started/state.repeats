Þy³o ç~¦?ÓHà¸TÝìÓö¬²7î_7ÕøJÊ|ø+úó